// Lists the convoys that are on the road, and diverts one.
part of roll

// The soonest to arrive comes first.
pub fn Roll.convoys(self) -> List<Convoy> {
  var counts = Map<Journey, Size>()
  for person in @people {
    if person.place is :moving(journey) { counts.get_or_insert(journey, 0) += 1 }
  }

  convoys = counts.map((journey, people) => Convoy { journey, people })
  convoys.sorted_by(convoy => convoy.journey.arrives)
}

pub fn Roll.travelers(self, journey: Journey) -> Size {
  @people.count(person => person.place == :moving(journey))
}

// Turns everyone who is on this journey toward another site.
pub fn Roll.divert(edit self, journey: Journey, to: Site, now: Quarter, arrives: Quarter) {
  proved require to != journey.from and to != journey.to and arrives >= journey.arrives
  claim identical(self, Roll { ..old self, people: @people })
  claim turns_together(old @people, @people, journey, to, arrives)
  claim moves_its_beds(old @people, @people, journey, to)

  diverted = Journey { ..journey, to, arrives, turn: @next_turn(journey, now) }
  var people = List<Colonist>()
  for at, person in @people {
    invariant moves_its_beds(@people[..at], people, journey, to)

    is_in_convoy = person.place == :moving(journey)
    people.push(if is_in_convoy { Colonist { ..person, place: :moving(diverted) } } else { person })
  }

  @people = people
}

fn Roll.next_turn(self, journey: Journey, now: Quarter) -> Turn {
  claim every person in @people {
    if person.place is :moving(other) and other.turn is some(turn) { turn.number < result.number }
  }

  var number = 1
  for person in @people {
    if person.place is :moving(other) and other.turn is some(turn) {
      number = max(number, turn.number + 1)
    }
  }

  here = journey.position(in_years(now))
  Turn {
    number,
    when: now,
    latitude: here.latitude().round().to_int_clamped(-90, 90),
    longitude: here.longitude().round().to_int_clamped(-180, 180),
  }
}
