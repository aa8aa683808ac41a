// A site's residents are its adults and its children, which picking a party relies on.
part of roll

proof fn groups_add_up(people: [Colonist], journey: Journey) {
  spec adults = candidates(people, journey, :adults)
  claim adults + candidates(people, journey, :children) == living_at(people, journey.from)
  claim adults == adults_at(people, journey.from, journey.left)

  if people.size > 0 { groups_add_up(people[1..], journey) }
}
