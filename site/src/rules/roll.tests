fn everywhere(warmth: Percent) -> Warmths { List.filled(site_count, warmth) }

const trek = Journey { from: :gertrude, to: :ursula, left: 0, arrives: 2 }

test "travelers live nowhere until they arrive" {
  var roll = Roll(:gertrude)
  roll.send(25, trek)
  expect roll.people.filter(person => person.bed() == :ursula).all(person => person.id % 4 == 3)
  roll.pass_quarter(1, everywhere(100))
  expect (roll.residents(:gertrude), roll.residents(:ursula)) == (75, 0)
  roll.pass_quarter(2, everywhere(100))
  expect (roll.residents(:gertrude), roll.residents(:ursula)) == (75, 25)
}

test "without power, the frailest last half a year and the hardiest four years" {
  var roll = Roll(:gertrude)
  for now in 1..=2 { roll.pass_quarter(now, everywhere(0)) }
  expect roll.froze == 0
  for now in 3..=16 { roll.pass_quarter(now, everywhere(0)) }
  expect 90 < roll.froze < 100
  roll.pass_quarter(17, everywhere(0))
  expect roll.people.is_empty() and roll.froze == 100
}

test "a chill wears off in the warm" {
  var roll = Roll(:gertrude)
  for now in 1..=40 {
    roll.pass_quarter(now, everywhere(if now % 4 == 0 { 0 } else { 100 }))
  }

  expect roll.froze == 0
}

test "the old die at home, and never on the road" {
  var roll = Roll(:gertrude)
  roll.send(10, Journey { ..trek, arrives: 400 })
  roll.pass_quarter(400, everywhere(100))
  expect roll.died_old == 90 and roll.residents(:ursula) == 10
}

test "each adult is due one child in thirty years, if their home is warm" {
  roll = Roll(:gertrude)

  // One founder dies of old age in year 21, and would have been due in year 29.
  (warmth, expected) = each((Percent(90), 99), (Percent(89), 0))
  var children = 0
  for now in 1..=120 { children += roll.expecting(now, everywhere(warmth)).size }
  expect children == expected
}

test "a cold home takes its own people, and nobody from the warm one next door" {
  var roll = Roll(:gertrude)
  roll.send(25, trek)
  warmths: Warmths = Site.all.map(site => if site == :ursula { 0 } else { 70 })
  for now in 1..=20 { roll.pass_quarter(now, warmths) }
  expect (roll.residents(:gertrude), roll.residents(:ursula)) == (75, 0)
  expect (roll.froze, roll.died_old) == (25, 0)
}

test "a home at 69% kills its frailest in the end" {
  var roll = Roll(:gertrude)
  for now in 1..=150 { roll.pass_quarter(now, everywhere(69)) }
  expect roll.froze == 0
  roll.pass_quarter(151, everywhere(69))
  expect roll.froze == 1 and roll.people[0].id != 0
}

test "someone who dies in the quarter that their child is due doesn't have it" {
  var roll = Roll(:gertrude)
  roll.pass_quarter(137, everywhere(100))
  expect roll.people.filter(person => person.is_due_a_child(138)).map(person => person.id) == [66]
  births = roll.expecting(138, everywhere(100))
  roll.pass_quarter(138, everywhere(100))
  expect roll.people.all(person => person.id != 66)
  expect births.is_empty()
}
