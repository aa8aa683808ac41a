// What a quarter brings: deaths, arrivals and births.
part of roll

// Takes everyone through the quarter that ends `now`.
pub fn Roll.pass_quarter(edit self, now: Quarter, warmths: Warmths) {
  claim loses_no_traveler(old @people, @people, now)

  // Nobody appears from nowhere, or changes their home without a journey.
  claim every person in @people { stayed_or_arrived(person, old @people, now) }
  claim @ever_lived == old @ever_lived

  // Each person's fate goes by their own age and their own home.
  claim spares_the_young_and_warm(old @people, @people, now, warmths)
  claim every person in old @people {
    if person.place is :settled(home) and person.fate(now, warmths[Int(home)]) == :lives {
      is_still_there(person, @people)
    }
  }

  claim counts_deaths_fairly(old self, self, now, warmths)
  claim every site: Site { @beds_taken(site) <= old @beds_taken(site) }

  var survivors = List<Colonist>()
  for at, person in @people {
    invariant survivors.size + @died_old + @froze == at + old @died_old + old @froze
    invariant if survivors.size > 0 and at < @people.size {
      survivors[survivors.size - 1].id < @people[at].id
    }

    invariant every site: Site { beds_at(survivors, site) <= beds_at(@people[..at], site) }

    warmth = warmths[Int(person.bed())]
    match person.fate(now, warmth) {
      :lives => survivors.push(person.a_quarter_later(now, warmth))
      :dies_old => @died_old += 1
      :freezes => @froze += 1
    }
  }

  @people = survivors
}

// The homes of those who would have a child now, if there's a bed for it.
pub fn Roll.expecting(self, now: Quarter, warmths: Warmths) -> List<Site> {
  claim every home in result {
    warmth = warmths[Int(home)]
    warmth >= 90 and any parent in @people {
      is_a_parent(parent, home, now) and parent.fate(now, warmth) == :lives
    }
  }

  @people.filter_map(person => {
    :settled(site) = person.place else return none
    warmth = warmths[Int(site)]
    if person.is_due_a_child(now)
        and warmth >= warm_enough_for_children
        and person.fate(now, warmth) == :lives {
      some(site)
    } else {
      none
    }
  })
}

pub fn Roll.add_child(edit self, home: Site, now: Quarter) {
  claim every site: Site {
    @beds_taken(site) == old @beds_taken(site) + (if site == home { 1 } else { 0 })
  }

  claim @people
    == old @people + [Colonist { id: old @ever_lived, born: now, place: :settled(home) }]
  claim @died_old == old @died_old and @froze == old @froze

  @people.push(Colonist { id: @ever_lived, born: now, place: :settled(home) })
  @ever_lived += 1
}
