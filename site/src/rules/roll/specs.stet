// What the claims say of a move, a diversion and a quarter, in that order. None of this runs.
// Where it looks like a copy of the code, that's so that one slip can't change both.
part of roll

spec fn adults_at(people: [Colonist], site: Site, now: Quarter) -> Int {
  people.count(person => person.lives_at(site) and now - person.born >= 18 * 4)
}

pub spec fn takes_its_share_of_adults(
  before: [Colonist],
  after: [Colonist],
  site: Site,
  party: Size,
  now: Quarter,
) -> Bool {
  adults = adults_at(before, site, now)
  is_share(adults - adults_at(after, site, now), party, adults, living_at(before, site))
}

// Those who have gone are within half a person of the adults' share of the party, with a half
// rounded up, or else one has gone where that would be none.
spec fn is_share(gone: Int, party: Int, adults: Int, residents: Int) -> Bool {
  if 0 < 2 * party * adults < residents {
    gone == 1
  } else {
    (2 * gone - 1) * residents <= 2 * party * adults < (2 * gone + 1) * residents
  }
}

// Children never set out alone from a site where an adult lives. This follows from the share, but
// is kept since it names the harm with no arithmetic, and would catch a slip in `is_share`.
pub spec fn sends_an_adult(
  before: [Colonist],
  after: [Colonist],
  site: Site,
  now: Quarter,
) -> Bool {
  adults_at(before, site, now) == 0 or adults_at(after, site, now) < adults_at(before, site, now)
}

// Whoever has changed lived where the journey starts, and is now on it.
spec fn only_sets_out(before: [Colonist], after: [Colonist], journey: Journey) -> Bool {
  after.size == before.size and every i, person in before {
    after[i] == person
      or (person.lives_at(journey.from)
        and after[i] == Colonist { ..person, place: :moving(journey) })
  }
}

// Each traveler on the journey is now bound for `to`, and nobody else has changed. The convoy has
// neither split nor joined another.
pub spec fn turns_together(
  before: [Colonist],
  after: [Colonist],
  journey: Journey,
  to: Site,
  arrives: Int,
) -> Bool {
  after.size == before.size and every i, person in before {
    if person.place == :moving(journey) {
      after[i].place is :moving(diverted)
        and after[i] == Colonist { ..person, place: :moving(diverted) }
        and (diverted.from, diverted.to, diverted.left) == (journey.from, to, journey.left)
        and diverted.arrives == arrives
        and every j, other in before {
          (after[j].place == after[i].place) == (other.place == person.place)
        }
    } else {
      after[i] == person
    }
  }
}

// Each traveler's bed is freed at the old destination, and one is kept at the new.
pub spec fn moves_its_beds(
  before: [Colonist],
  after: [Colonist],
  journey: Journey,
  to: Site,
) -> Bool {
  party = before.count(person => person.place == :moving(journey))
  every site: Site {
    beds_at(after, site)
      == beds_at(before, site)
        + (if site == to { party } else if site == journey.to { -party } else { 0 })
  }
}

// Each traveler is still on the way, or else has settled where they set out for, on time.
pub spec fn loses_no_traveler(before: [Colonist], after: [Colonist], now: Quarter) -> Bool {
  every person in before {
    if person.place is :moving(journey) {
      arrived = Colonist { ..person, place: :settled(journey.to) }
      after.has(if now < journey.arrives { person } else { arrived })
    }
  }
}

// Whoever is settled, under 76 and warm enough is still alive, and in the same home.
pub spec fn spares_the_young_and_warm(
  before: [Colonist],
  after: [Colonist],
  now: Quarter,
  warmths: Warmths,
) -> Bool {
  every person in before {
    if person.place is :settled(_) and not is_old(person, now) and not is_cold(person, warmths) {
      is_still_there(person, after)
    }
  }
}

// Each death is counted under its own cause. So no more are counted as frozen than had a cold home,
// or as dying old than were old.
pub spec fn counts_deaths_fairly(
  before: Roll,
  after: Roll,
  now: Quarter,
  warmths: Warmths,
) -> Bool {
  (froze, died_old) = (after.froze - before.froze, after.died_old - before.died_old)
  froze == fated(before.people, :freezes, now, warmths)
    and died_old == fated(before.people, :dies_old, now, warmths)
    and froze <= before.people.count(person => is_cold(person, warmths))
    and died_old <= before.people.count(person => is_old(person, now))
}

// Everyone is either newly born, or is where their home or their journey says that they should be.
pub spec fn accounts_for_everyone(
  before: Roll,
  after: [Colonist],
  now: Quarter,
  warmths: Warmths,
) -> Bool {
  every person in after {
    if person.id < before.ever_lived {
      stayed_or_arrived(person, before.people, now)
    } else {
      is_newborn(person, before.people, after, now, warmths)
    }
  }
}

// This person is where they were, unless a journey of theirs has just ended.
spec fn stayed_or_arrived(person: Colonist, before: [Colonist], now: Quarter) -> Bool {
  any earlier in before {
    is_same_person(earlier, person) and person.place == due_at(earlier, now)
  }
}

// This person has just been born, in a warm home where their parent lived and still does.
spec fn is_newborn(
  person: Colonist,
  before: [Colonist],
  after: [Colonist],
  now: Quarter,
  warmths: Warmths,
) -> Bool {
  person.born == now
    and person.place is :settled(home)
    and warmths[Int(home)] >= 90
    and has_a_parent(home, before, after, now)
}

spec fn has_a_parent(home: Site, before: [Colonist], after: [Colonist], now: Quarter) -> Bool {
  any parent in before {
    is_a_parent(parent, home, now) and is_still_there(parent, after)
  }
}

spec fn is_a_parent(person: Colonist, home: Site, now: Quarter) -> Bool {
  person.lives_at(home) and now - person.born >= 18 * 4 and person.is_due_a_child(now)
}

spec fn is_still_there(person: Colonist, after: [Colonist]) -> Bool {
  any later in after {
    is_same_person(person, later) and later.place == person.place
  }
}

spec fn due_at(person: Colonist, now: Quarter) -> Place {
  match person.place {
    :moving(journey) if journey.arrives <= now => :settled(journey.to)
    else => person.place
  }
}

spec fn is_same_person(a: Colonist, b: Colonist) -> Bool { a.id == b.id and a.born == b.born }

spec fn is_old(person: Colonist, now: Quarter) -> Bool { now - person.born >= 76 * 4 }

spec fn is_cold(person: Colonist, warmths: Warmths) -> Bool {
  person.place is :settled(home) and warmths[Int(home)] < 70
}

spec fn fated(people: [Colonist], fate: Fate, now: Quarter, warmths: Warmths) -> Int {
  people.count(person => person.fate(now, warmths[Int(person.bed())]) == fate)
}
