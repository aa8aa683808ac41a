import ./equipment { Building }
import ./ice { Ice }
import ./survey { Census, Headcount }
import ./works { Works }

expect prosperity(69, 99) == :freezing and prosperity(70, 99) == :chilly

expect prosperity(90, 5) == :poor
  and prosperity(90, 6) == :steady
  and prosperity(100, 13) == :steady
  and prosperity(100, 14) == :thriving

const midsummer = 13 * 4

// Ursula's 20 miners have all the power that they need, and earn ¢544 a year. Imogen has 150 kW.
fn far_north(at_ursula: Size, at_imogen: Size) -> BandRecord? {
  works = Works {
    buildings: [
      Building { kind: :solar_field, site: :ursula, new_since: midsummer },
      Building { kind: :solar_field, site: :ursula, new_since: midsummer },
      Building { kind: :solar_field, site: :imogen, new_since: midsummer },
      Building { kind: :ice_mine, site: :ursula, new_since: midsummer },
    ],
  }

  census: Census = Site.all.map(site => match site {
    :ursula => Headcount { residents: at_ursula, adults: min(at_ursula, 20) }
    :imogen => Headcount { residents: at_imogen }
    else => Headcount { on_the_way: 7 }
  })

  survey = Survey(works, census, Ice(), midsummer)
  band_record(survey, survey.day(), :far_north)
}

test "a band is as cold as its coldest homes" {
  // Imogen's homes get 69%, 70%, 89% and then 90% of their power.
  expect far_north(120, 108)?.prosperity == some(:freezing)
  expect far_north(120, 107)?.prosperity == some(:chilly)
  expect far_north(120, 84)?.prosperity == some(:chilly)
  expect far_north(120, 83) == some(BandRecord { band: :far_north, people: 203, prosperity: :poor })
}

test "a band's income is shared among all who live in it" {
  expect far_north(37, 1)?.prosperity == some(:thriving)
  expect far_north(37, 2)?.prosperity == some(:steady)
  expect far_north(89, 1)?.prosperity == some(:steady)
  expect far_north(89, 2)?.prosperity == some(:poor)
  expect far_north(0, 0) is none
}

test "a band gets no credit for another band's mines" {
  var colony = Colony()
  colony.carry_out(:build(:habitat, :ursula))
  colony.carry_out(:lay_cable(:gertrude, :ursula))
  colony.carry_out(:move(:gertrude, :ursula, 5))
  colony.pass_quarter()
  expect year_record(colony).map(record => record.prosperity) == [Prosperity.thriving, :poor]
}
