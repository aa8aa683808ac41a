// The roll of everyone who is alive. Only this file can add, remove or move a person.
import json { Json }
import ./calendar { Quarter, in_years, quarters_a_year }
import ./colonist { Colonist, Fate, Place, warm_enough_for_children }
import ./journey { Convoy, Journey, Turn }
import ./sites { Site, site_count }
import ./sky { Percent }

pub const founders = 100

// How warm the homes are at each site, in the order of Site.all.
pub type Warmths = List<Percent> where it.size == site_count

pub type Roll {
  pub readonly people: List<Colonist>,
  pub readonly ever_lived: u32,
  pub readonly died_old: Size = 0,
  pub readonly froze: Size = 0,
}
  // Everyone who ever lived is either on the roll or among the dead, and nobody is on it twice.
  claim @people.size + @died_old + @froze == @ever_lived
  claim every person in @people { person.id < @ever_lived }
  claim every i in 1..@people.size { @people[i - 1].id < @people[i].id }

pub Roll is Json

// The founders are from 20 to 56 years old.
pub fn Roll.new(home: Site) -> Roll {
  claim result.people.size == founders and every person in result.people { person.lives_at(home) }

  people = List.filled_by(founders, id => Colonist {
    id: u32(id),
    born: -20 * quarters_a_year - id * 53 % 148,
    place: :settled(home),
  })

  Roll { people, ever_lived: founders }
}

fn living_at(people: [Colonist], site: Site) -> Size {
  people.count(person => person.lives_at(site))
}

pub fn Roll.residents(self, site: Site) -> Size { living_at(@people, site) }

fn beds_at(people: [Colonist], site: Site) -> Size { people.count(person => person.bed() == site) }

pub fn Roll.beds_taken(self, site: Site) -> Size { beds_at(@people, site) }

spec fn adults_at(people: [Colonist], site: Site, now: Quarter) -> Int {
  people.count(person => person.lives_at(site) and now - person.born >= 18 * 4)
}

pub spec fn takes_its_share_of_adults(
  before: [Colonist],
  after: [Colonist],
  site: Site,
  party: Size,
  now: Quarter,
) -> Bool {
  adults = adults_at(before, site, now)
  is_share(adults - adults_at(after, site, now), party, adults, living_at(before, site))
}

// Those who have gone are within half a person of the adults' share of the party, with a half
// rounded up, or else one has gone where that would be none.
spec fn is_share(gone: Int, party: Int, adults: Int, residents: Int) -> Bool {
  if 0 < 2 * party * adults < residents {
    gone == 1
  } else {
    (2 * gone - 1) * residents <= 2 * party * adults < (2 * gone + 1) * residents
  }
}

// Children never set out alone from a site where an adult lives.
pub spec fn sends_an_adult(
  before: [Colonist],
  after: [Colonist],
  site: Site,
  now: Quarter,
) -> Bool {
  adults_at(before, site, now) == 0 or adults_at(after, site, now) < adults_at(before, site, now)
}

// Whoever has changed lived where the journey starts, and is now on it.
spec fn only_sets_out(before: [Colonist], after: [Colonist], journey: Journey) -> Bool {
  after.size == before.size and every i, person in before {
    after[i] == person
      or (person.lives_at(journey.from)
        and after[i] == Colonist { ..person, place: :moving(journey) })
  }
}

// Starts `count` people on a journey, with adults and children in the site's own proportion.
pub fn Roll.send(edit self, count: Size, journey: Journey) {
  proved require 1 <= count <= @residents(journey.from)
  claim @residents(journey.from) == old @residents(journey.from) - count
  claim takes_its_share_of_adults(old @people, @people, journey.from, count, journey.left)
  claim sends_an_adult(old @people, @people, journey.from, journey.left)
  claim identical(self, Roll { ..old self, people: @people })
  claim only_sets_out(old @people, @people, journey)
  claim every site: Site {
    @beds_taken(site) <= old @beds_taken(site) + (if site == journey.to { count } else { 0 })
  }

  proof groups_add_up(@people, journey)
  adults = adults_in_party(count, candidates(@people, journey, :adults), @residents(journey.from))
  @send_evenly(adults, journey, :adults)
  @send_evenly(count - adults, journey, :children)
  proof groups_add_up(@people, journey)
}

// This is to the nearest person, with a half rounded up, and is at least one if there are any.
fn adults_in_party(party: Size, adults: Size, residents: Size) -> Size {
  proved require 1 <= party <= residents and adults <= residents
  claim is_share(result, party, adults, residents)
  claim result <= min(party, adults) and party - result <= residents - adults

  max((2 * party * adults + residents) / (2 * residents), min(adults, 1))
}

type AgeGroup = adults | children

fn is_candidate(person: Colonist, journey: Journey, group: AgeGroup) -> Bool {
  person.lives_at(journey.from) and person.is_adult(journey.left) == (group == :adults)
}

// How many of the group could set out on the journey.
fn candidates(people: [Colonist], journey: Journey, group: AgeGroup) -> Size {
  people.count(person => is_candidate(person, journey, group))
}

proof fn groups_add_up(people: [Colonist], journey: Journey) {
  spec adults = candidates(people, journey, :adults)
  claim adults + candidates(people, journey, :children) == living_at(people, journey.from)
  claim adults == adults_at(people, journey.from, journey.left)

  if people.size > 0 { groups_add_up(people[1..], journey) }
}

// They're picked at even steps along the roll, so that the older and the younger both go and stay.
fn Roll.send_evenly(edit self, count: Size, journey: Journey, group: AgeGroup) {
  proved require count <= candidates(@people, journey, group)
  claim every kind: AgeGroup {
    candidates(@people, journey, kind)
      == candidates(old @people, journey, kind) - (if kind == group { count } else { 0 })
  }

  claim identical(self, Roll { ..old self, people: @people })
  claim only_sets_out(old @people, @people, journey)
  claim every site: Site {
    @beds_taken(site) <= old @beds_taken(site) + (if site == journey.to { count } else { 0 })
  }

  total = candidates(@people, journey, group)
  var people = List<Colonist>(), seen = 0, picked = 0
  for at, person in @people {
    invariant seen == candidates(@people[..at], journey, group)
    invariant every kind: AgeGroup {
      candidates(people, journey, kind)
        == candidates(@people[..at], journey, kind) - (if kind == group { picked } else { 0 })
    }

    invariant if seen == 0 {
      picked == 0
    } else {
      picked * total <= seen * count < (picked + 1) * total
    }

    invariant every site: Site {
      beds_at(people, site)
        <= beds_at(@people[..at], site) + (if site == journey.to { picked } else { 0 })
    }

    could_go = is_candidate(person, journey, group)
    if could_go { seen += 1 }
    if could_go and (picked + 1) * total <= seen * count {
      people.push(Colonist { ..person, place: :moving(journey) })
      picked += 1
    } else {
      people.push(person)
    }
  }

  prove picked == count
  @people = people
}

pub fn Roll.travelers(self, journey: Journey) -> Size {
  @people.count(person => person.place == :moving(journey))
}

// Each traveler on the journey is now bound for `to`, and nobody else has changed. The convoy has
// neither split nor joined another.
pub spec fn turns_together(
  before: [Colonist],
  after: [Colonist],
  journey: Journey,
  to: Site,
  arrives: Int,
) -> Bool {
  after.size == before.size and every i, person in before {
    if person.place == :moving(journey) {
      after[i].place is :moving(diverted)
        and after[i] == Colonist { ..person, place: :moving(diverted) }
        and (diverted.from, diverted.to, diverted.left) == (journey.from, to, journey.left)
        and diverted.arrives == arrives
        and every j, other in before {
          (after[j].place == after[i].place) == (other.place == person.place)
        }
    } else {
      after[i] == person
    }
  }
}

// Each traveler's bed is freed at the old destination, and one is kept at the new.
pub spec fn moves_its_beds(
  before: [Colonist],
  after: [Colonist],
  journey: Journey,
  to: Site,
) -> Bool {
  party = before.count(person => person.place == :moving(journey))
  every site: Site {
    beds_at(after, site)
      == beds_at(before, site)
        + (if site == to { party } else if site == journey.to { -party } else { 0 })
  }
}

// Turns everyone who is on this journey toward another site.
pub fn Roll.divert(edit self, journey: Journey, to: Site, now: Quarter, arrives: Quarter) {
  proved require to != journey.from and to != journey.to and arrives >= journey.arrives
  claim identical(self, Roll { ..old self, people: @people })
  claim turns_together(old @people, @people, journey, to, arrives)
  claim moves_its_beds(old @people, @people, journey, to)

  diverted = Journey { ..journey, to, arrives, turn: @next_turn(journey, now) }
  var people = List<Colonist>()
  for at, person in @people {
    invariant moves_its_beds(@people[..at], people, journey, to)

    is_in_convoy = person.place == :moving(journey)
    people.push(if is_in_convoy { Colonist { ..person, place: :moving(diverted) } } else { person })
  }

  @people = people
}

fn Roll.next_turn(self, journey: Journey, now: Quarter) -> Turn {
  claim every person in @people {
    if person.place is :moving(other) and other.turn is some(turn) { turn.number < result.number }
  }

  var number = 1
  for person in @people {
    if person.place is :moving(other) and other.turn is some(turn) {
      number = max(number, turn.number + 1)
    }
  }

  here = journey.position(in_years(now))
  Turn {
    number,
    when: now,
    latitude: here.latitude().round().to_int_clamped(-90, 90),
    longitude: here.longitude().round().to_int_clamped(-180, 180),
  }
}

// Each traveler is still on the way, or else has settled where they set out for, on time.
pub spec fn loses_no_traveler(before: [Colonist], after: [Colonist], now: Quarter) -> Bool {
  every person in before {
    if person.place is :moving(journey) {
      arrived = Colonist { ..person, place: :settled(journey.to) }
      after.has(if now < journey.arrives { person } else { arrived })
    }
  }
}

// Whoever is settled, under 76 and warm enough is still alive, and in the same home.
pub spec fn spares_the_young_and_warm(
  before: [Colonist],
  after: [Colonist],
  now: Quarter,
  warmths: Warmths,
) -> Bool {
  every person in before {
    if person.place is :settled(_) and not is_old(person, now) and not is_cold(person, warmths) {
      is_still_there(person, after)
    }
  }
}

// Each death is counted under its own cause. So no more are counted as frozen than had a cold home,
// or as dying old than were old.
pub spec fn counts_deaths_fairly(
  before: Roll,
  after: Roll,
  now: Quarter,
  warmths: Warmths,
) -> Bool {
  (froze, died_old) = (after.froze - before.froze, after.died_old - before.died_old)
  froze == fated(before.people, :freezes, now, warmths)
    and died_old == fated(before.people, :dies_old, now, warmths)
    and froze <= before.people.count(person => is_cold(person, warmths))
    and died_old <= before.people.count(person => is_old(person, now))
}

// Everyone is either newly born, or is where their home or their journey says that they should be.
pub spec fn accounts_for_everyone(
  before: Roll,
  after: [Colonist],
  now: Quarter,
  warmths: Warmths,
) -> Bool {
  every person in after {
    if person.id < before.ever_lived {
      stayed_or_arrived(person, before.people, now)
    } else {
      is_newborn(person, before.people, after, now, warmths)
    }
  }
}

// This person is where they were, unless a journey of theirs has just ended.
spec fn stayed_or_arrived(person: Colonist, before: [Colonist], now: Quarter) -> Bool {
  any earlier in before {
    is_same_person(earlier, person) and person.place == due_at(earlier, now)
  }
}

// This person has just been born, in a warm home where their parent lived and still does.
spec fn is_newborn(
  person: Colonist,
  before: [Colonist],
  after: [Colonist],
  now: Quarter,
  warmths: Warmths,
) -> Bool {
  person.born == now
    and person.place is :settled(home)
    and warmths[Int(home)] >= 90
    and has_a_parent(home, before, after, now)
}

spec fn has_a_parent(home: Site, before: [Colonist], after: [Colonist], now: Quarter) -> Bool {
  any parent in before {
    is_a_parent(parent, home, now) and is_still_there(parent, after)
  }
}

spec fn is_a_parent(person: Colonist, home: Site, now: Quarter) -> Bool {
  person.lives_at(home) and now - person.born >= 18 * 4 and person.is_due_a_child(now)
}

spec fn is_still_there(person: Colonist, after: [Colonist]) -> Bool {
  any later in after {
    is_same_person(person, later) and later.place == person.place
  }
}

spec fn due_at(person: Colonist, now: Quarter) -> Place {
  match person.place {
    :moving(journey) if journey.arrives <= now => :settled(journey.to)
    else => person.place
  }
}

spec fn is_same_person(a: Colonist, b: Colonist) -> Bool { a.id == b.id and a.born == b.born }

spec fn is_old(person: Colonist, now: Quarter) -> Bool { now - person.born >= 76 * 4 }

spec fn is_cold(person: Colonist, warmths: Warmths) -> Bool {
  person.place is :settled(home) and warmths[Int(home)] < 70
}

spec fn fated(people: [Colonist], fate: Fate, now: Quarter, warmths: Warmths) -> Int {
  people.count(person => person.fate(now, warmths[Int(person.bed())]) == fate)
}

// Takes everyone through the quarter that ends `now`.
pub fn Roll.pass_quarter(edit self, now: Quarter, warmths: Warmths) {
  claim loses_no_traveler(old @people, @people, now)

  // Nobody appears from nowhere, or changes their home without a journey.
  claim every person in @people { stayed_or_arrived(person, old @people, now) }
  claim @ever_lived == old @ever_lived

  // Each person's fate goes by their own age and their own home.
  claim spares_the_young_and_warm(old @people, @people, now, warmths)
  claim every person in old @people {
    if person.place is :settled(home) and person.fate(now, warmths[Int(home)]) == :lives {
      is_still_there(person, @people)
    }
  }

  claim counts_deaths_fairly(old self, self, now, warmths)
  claim if warmths.all(warmth => warmth >= 70) { @froze == old @froze }
  claim every site: Site { @beds_taken(site) <= old @beds_taken(site) }

  var survivors = List<Colonist>()
  for at, person in @people {
    invariant survivors.size + @died_old + @froze == at + old @died_old + old @froze
    invariant if survivors.size > 0 and at < @people.size {
      survivors[survivors.size - 1].id < @people[at].id
    }

    invariant every site: Site { beds_at(survivors, site) <= beds_at(@people[..at], site) }

    warmth = warmths[Int(person.bed())]
    match person.fate(now, warmth) {
      :lives => survivors.push(person.a_quarter_later(now, warmth))
      :dies_old => @died_old += 1
      :freezes => @froze += 1
    }
  }

  @people = survivors
}

// The homes of those who would have a child now, if there's a bed for it.
pub fn Roll.expecting(self, now: Quarter, warmths: Warmths) -> List<Site> {
  claim every home in result {
    warmth = warmths[Int(home)]
    warmth >= 90 and any parent in @people {
      is_a_parent(parent, home, now) and parent.fate(now, warmth) == :lives
    }
  }

  @people.filter_map(person => {
    :settled(site) = person.place else return none
    warmth = warmths[Int(site)]
    if person.is_due_a_child(now)
        and warmth >= warm_enough_for_children
        and person.fate(now, warmth) == :lives {
      some(site)
    } else {
      none
    }
  })
}

pub fn Roll.add_child(edit self, home: Site, now: Quarter) {
  claim every site: Site {
    @beds_taken(site) == old @beds_taken(site) + (if site == home { 1 } else { 0 })
  }

  claim @people
    == old @people + [Colonist { id: old @ever_lived, born: now, place: :settled(home) }]
  claim @died_old == old @died_old and @froze == old @froze

  @people.push(Colonist { id: @ever_lived, born: now, place: :settled(home) })
  @ever_lived += 1
}

// The soonest to arrive comes first.
pub fn Roll.convoys(self) -> List<Convoy> {
  var counts = Map<Journey, Size>()
  for person in @people {
    if person.place is :moving(journey) { counts.get_or_insert(journey, 0) += 1 }
  }

  convoys = counts.map((journey, people) => Convoy { journey, people })
  convoys.sorted_by(convoy => convoy.journey.arrives)
}
