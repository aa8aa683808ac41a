// Picks the party for a move, and sends it off.
part of roll

// Starts `count` people on a journey, with adults and children in the site's own proportion.
pub fn Roll.send(edit self, count: Size, journey: Journey) {
  proved require 1 <= count <= @residents(journey.from)
  claim @residents(journey.from) == old @residents(journey.from) - count
  claim takes_its_share_of_adults(old @people, @people, journey.from, count, journey.left)
  claim sends_an_adult(old @people, @people, journey.from, journey.left)
  claim identical(self, Roll { ..old self, people: @people })
  claim only_sets_out(old @people, @people, journey)
  claim every site: Site {
    @beds_taken(site) <= old @beds_taken(site) + (if site == journey.to { count } else { 0 })
  }

  proof groups_add_up(@people, journey)
  adults = adults_in_party(count, candidates(@people, journey, :adults), @residents(journey.from))
  @send_evenly(adults, journey, :adults)
  @send_evenly(count - adults, journey, :children)
  proof groups_add_up(@people, journey)
}

// This is to the nearest person, with a half rounded up, and is at least one if there are any.
fn adults_in_party(party: Size, adults: Size, residents: Size) -> Size {
  proved require 1 <= party <= residents and adults <= residents
  claim is_share(result, party, adults, residents)
  claim result <= min(party, adults) and party - result <= residents - adults

  max((2 * party * adults + residents) / (2 * residents), min(adults, 1))
}

type AgeGroup = adults | children

fn is_candidate(person: Colonist, journey: Journey, group: AgeGroup) -> Bool {
  person.lives_at(journey.from) and person.is_adult(journey.left) == (group == :adults)
}

// How many of the group could set out on the journey.
fn candidates(people: [Colonist], journey: Journey, group: AgeGroup) -> Size {
  people.count(person => is_candidate(person, journey, group))
}

// They're picked at even steps along the roll, so that the older and the younger both go and stay.
fn Roll.send_evenly(edit self, count: Size, journey: Journey, group: AgeGroup) {
  proved require count <= candidates(@people, journey, group)
  claim every kind: AgeGroup {
    candidates(@people, journey, kind)
      == candidates(old @people, journey, kind) - (if kind == group { count } else { 0 })
  }

  claim identical(self, Roll { ..old self, people: @people })
  claim only_sets_out(old @people, @people, journey)
  claim every site: Site {
    @beds_taken(site) <= old @beds_taken(site) + (if site == journey.to { count } else { 0 })
  }

  total = candidates(@people, journey, group)
  var people = List<Colonist>(), seen = 0, picked = 0
  for at, person in @people {
    invariant seen == candidates(@people[..at], journey, group)
    invariant every kind: AgeGroup {
      candidates(people, journey, kind)
        == candidates(@people[..at], journey, kind) - (if kind == group { picked } else { 0 })
    }

    invariant if seen == 0 {
      picked == 0
    } else {
      picked * total <= seen * count < (picked + 1) * total
    }

    invariant every site: Site {
      beds_at(people, site)
        <= beds_at(@people[..at], site) + (if site == journey.to { picked } else { 0 })
    }

    could_go = is_candidate(person, journey, group)
    if could_go { seen += 1 }
    if could_go and (picked + 1) * total <= seen * count {
      people.push(Colonist { ..person, place: :moving(journey) })
      picked += 1
    } else {
      people.push(person)
    }
  }

  prove picked == count
  @people = people
}
