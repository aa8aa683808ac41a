import ./equipment { Building, Cable }

fn built(kind: Kind, site: Site, count: Size, new_since: Quarter) -> List<Building> {
  List.filled(count, Building { kind, site, new_since })
}

fn living_at(home: Site, residents: Size, adults: Size) -> Census {
  Site.all.map(site => if site == home { Headcount { residents, adults } } else { Headcount {} })
}

const equinox = 34 * 4

test "a worn settlement under the midnight sun" {
  works = Works {
    buildings: built(:solar_field, :gertrude, 1, 0)
      + built(:ice_mine, :gertrude, 1, 0)
      + built(:habitat, :gertrude, 2, 0),
  }

  day = Survey(works, living_at(:gertrude, 50, 30), Ice(), 40).day()

  // At 90%, the field makes 135 kW and the homes draw 110. That leaves 25 of the mine's 60.
  expect day.at(:gertrude) == Reading { made: 135, warmth: 100, mining: 41, income: 59 }
  expect day.budget == Budget { homes: 110, mines: 25, lost: 0, unused: 0 }
}

test "no number of fields gets a lone settlement through its night" {
  works = Works { buildings: built(:solar_field, :adriana, 50, equinox) }
  expect Survey(works, living_at(:adriana, 10, 0), Ice(), equinox).day().at(:adriana).warmth == 50
}

test "fields on the far side of the moon do, at a price in losses" {
  works = Works {
    buildings: built(:solar_field, :adriana, 2, equinox)
      + built(:solar_field, :octavia, 2, equinox),
    cables: [Cable { from: :adriana, to: :octavia, new_since: equinox }],
  }

  day = Survey(works, living_at(:adriana, 10, 0), Ice(), equinox).day()
  expect day.least_warmth() == 100

  // For half the day, 78 kW are sent so that 20 arrive.
  expect day.budget.lost == 29
}

test "a mine with nobody to work it draws nothing and earns nothing" {
  works = Works { buildings: built(:solar_field, :ursula, 1, 0) + built(:ice_mine, :ursula, 1, 0) }
  day = Survey(works, living_at(:gertrude, 10, 10), Ice(), 0).day()
  expect day.income() == 0 and day.budget.mines == 0
  expect day.coldest() == :gertrude
}

test "a mine away from the poles has poorer ice" {
  works = Works {
    buildings: built(:solar_field, :ursula, 1, 52) + built(:ice_mine, :ursula, 1, 52),
  }

  expect Survey(works, living_at(:ursula, 10, 10), Ice(), 52).day().income() == 10 * 8 * 85 / 100
}
