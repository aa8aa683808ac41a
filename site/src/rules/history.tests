import ./games { convoy_game, diversion, left_alone, pass_time }

test "a year's record has a band for each latitude that people live at" {
  history = left_alone(1, orders: [:build(:habitat, :ursula), :move(:gertrude, :ursula, 1)])

  // Four children are born at the pole, and nothing powers Ursula.
  expect history.years == [
    [
      BandRecord { band: :north_pole, people: 103, prosperity: :thriving },
      BandRecord { band: :far_north, people: 1, prosperity: :freezing },
    ],
  ]
  expect history.chronicle.has(Entry {
    when: 0,
    text: "A convoy leaves Gertrude for Ursula with 1 colonist.",
  })

  expect history.chronicle.has(Entry { when: 1, text: "A convoy reaches Ursula with 1 colonist." })
}

test "the chronicle of a colony that stays at the pole accounts for all who froze" {
  history = left_alone(50)
  expect history.years.size == history.colony.now / 4
  expect history.chronicle.has(Entry { when: 142, text: "The long night falls on the north pole." })
  expect history.chronicle.count(entry => entry.text.contains("the first child")) == 1
  expect history.chronicle.count(entry => entry.text.contains("remembered Earth")) == 1
  tolls = history.chronicle.filter_map(
    entry => (try entry.text.strip_prefix("The cold has taken ")).cut(' ').0.to_int()
  )
  expect tolls.sum() == history.colony.roll.froze
}

test "those who are on the road at the new year are in no band" {
  history =
    left_alone(1, orders: [:build(:habitat, :calphurnia), :move(:gertrude, :calphurnia, 10)])
  expect history.years[0].map(record => (record.band, record.people))
    == [(Band.north_pole, history.colony.population() - 10)]
}

test "a save that has a record for a year that hasn't ended isn't believed" {
  text = json.encode(History())
  expect json.try_decode<History>(text) == History()
  expect json.try_decode<History>(text.replace(`"years":[]`, `"years":[[]]`)) is none
}

test "the chronicle tells of sunrise only where something has been built" {
  history = left_alone(33, orders: [:build(:solar_field, :calphurnia)])
  sunrises = history.chronicle.filter(entry => entry.text.starts_with("The sun"))
  expect sunrises == [Entry { when: 131, text: "The sun comes back to the south pole." }]
}

test "a band in which people are freezing to death is recorded as freezing" {
  var history = left_alone(10)
  history.carry_out(:build(:solar_field, :ursula))
  for (site, party) in [(Site.ursula, 40), (Site.imogen, 4)] {
    history.carry_out(:build(:habitat, site))
    history.carry_out(:move(:gertrude, site, party))
  }

  // Both sites are in the far north, and nothing powers Imogen.
  pass_time(edit history, years: 3)
  expect history.colony.roll.froze > 0 and history.colony.roll.residents(:imogen) > 0
  expect history.years[12][1].band == :far_north
  expect history.years[12][1].prosperity == :freezing
}

test "a diverted convoy has one departure, one diversion and one arrival" {
  var history = convoy_game(quarters: 4)
  history.carry_out(diversion(history.colony, :katherine, :imogen))
  pass_time(edit history, years: 2)
  expect history.chronicle.filter(entry => entry.text.contains("convoy")) == [
    Entry { when: 40, text: "A convoy leaves Gertrude for Katherine with 20 colonists." },
    Entry {
      when: 44,
      text: "A convoy bound for Katherine is diverted to Imogen with 20 colonists.",
    },
    Entry { when: 50, text: "A convoy reaches Imogen with 20 colonists." },
  ]
}
