import ./equipment { Kind }
import ./games { convoy_game, landing_with, left_alone, pass_time, warmth_at }
import ./steward { played_for }

// A site where nobody lives lacks nothing.
fn only_at(home: Site, warmth: Percent) -> Warmths {
  Site.all.map(site => if site == home { warmth } else { 100 })
}

test "the first forecast runs to the far side of the first sunset" {
  outlooks = forecast(Colony())
  expect outlooks.size == 42

  // In year 10 the fields make 405 kW and the homes draw 220, so 60 miners work mines at 90%.
  expect outlooks[9] == Outlook { year: 10, warmths: only_at(:gertrude, 100), yearly_income: 1728 }
  expect outlooks[41] == Outlook { year: 42, warmths: only_at(:gertrude, 0), yearly_income: 0 }
}

test "a cold destination is forecast before anyone reaches it" {
  var colony = Colony()
  colony.carry_out(:build(:habitat, :calphurnia))
  colony.carry_out(:move(:gertrude, :calphurnia, 5))
  first = forecast(colony)[0]
  expect first.year == 1 and first.warmths == only_at(:calphurnia, 0)
}

test "the forecast doesn't put children to work, or run past the end of the game" {
  expect census_after_arrivals(left_alone(10).colony)[0]
    == Headcount { residents: 120, adults: 100 }
  expect forecast(played_for(166).colony).map(outlook => outlook.year) == [167, 168]
}

test "a move's quote counts those who are already on their way" {
  var colony = left_alone(13).colony
  for kind in [Kind.habitat, :habitat, :solar_field] { colony.carry_out(:build(kind, :ursula)) }
  colony.carry_out(:move(:gertrude, :ursula, 40))

  // The field makes 150 kW, and 80 people need 160.
  expect warmth_on_arrival(colony, :gertrude, :ursula, 40) == 93
}

test "a move's quote counts the power that the party stops using at home" {
  var colony = left_alone(13).colony
  colony.carry_out(:build(:habitat, :ursula))
  colony.carry_out(:lay_cable(:gertrude, :ursula))
  colony.carry_out(:salvage(:solar_field, :gertrude))

  // Those who stay use 180 of 260 kW. The cable passes 70 of the rest, and the party needs 80.
  expect warmth_on_arrival(colony, :gertrude, :ursula, 40) == 87
}

test "a move's quote is for the light on the day that the party arrives" {
  var colony = left_alone(27).colony
  for kind in [Kind.habitat, :solar_field] { colony.carry_out(:build(kind, :katherine)) }
  quote = warmth_on_arrival(colony, :gertrude, :katherine, 30)
  colony.carry_out(:move(:gertrude, :katherine, 30))
  pass_time(edit colony, quarters: 5)
  expect 0 < quote < 100 and quote == warmth_at(colony, :katherine)
}

test "the forecast's income stops with the ice, and its warmth doesn't" {
  outlooks = forecast(landing_with(1000).colony)

  // The first year takes 960 tonnes, and the next quarter takes the last 40.
  expect outlooks[0].yearly_income == 4 * 40 and outlooks[1..].all(it => it.yearly_income == 0)
  expect outlooks.map(it => it.warmths) == forecast(Colony()).map(it => it.warmths)
}

// For three years the landing's mines have all their miners and power, so the forecast can be
// exact.
test "the forecast's income halves and stops when the game's does, from any quarter of the year" {
  var colony = landing_with(each(100, 960, 961, 2000, 41_920, 41_921, 44_000)).colony
  pass_time(edit colony, quarters: each(0..4))
  outlooks = forecast(colony)
  for outlook in outlooks[..3] {
    while colony.now < 4 * outlook.year { colony.pass_quarter() }
    expect outlook.yearly_income == colony.survey().day().yearly_income()
  }
}

test "the forecast follows a diverted convoy" {
  var colony = convoy_game(quarters: 4).colony
  journey = colony.roll.convoys()[0].journey
  expect forecast(colony)[0].warmths == only_at(:katherine, 0)
  (to, warmth) = each((Site.imogen, Percent(100)), (Site.valeria, Percent(0)))
  expect warmth_if_diverted(colony, journey, to) == warmth
  colony.carry_out(:divert(journey, to))
  expect forecast(colony)[0].warmths == only_at(to, warmth)
}

test "a diversion's quote counts the power that the convoy won't use at its old destination" {
  var colony = left_alone(13).colony
  for site in [Site.ursula, :imogen] {
    colony.carry_out(:build(:habitat, site))
    colony.carry_out(:lay_cable(:gertrude, site))
  }

  colony.carry_out(:salvage(:solar_field, :gertrude))
  colony.carry_out(:move(:gertrude, :ursula, 40))

  // Those who stay use 180 of 260 kW. The cable passes 67 of the rest, and the convoy needs 80.
  journey = colony.roll.convoys()[0].journey
  expect warmth_if_diverted(colony, journey, :imogen) == 83
  colony.carry_out(:divert(journey, :imogen))
  pass_time(edit colony, quarters: 2)
  expect warmth_at(colony, :imogen) == 83 and colony.roll.residents(:gertrude) == 80
}

test "a diversion's quote is for the light on the day that the convoy arrives" {
  (first_choice, quarters) = each((Site.calphurnia, 6), (Site.ursula, 4))
  var colony = left_alone(27).colony
  for kind in [Kind.habitat, :solar_field] { colony.carry_out(:build(kind, :katherine)) }
  colony.carry_out(:build(:habitat, first_choice))
  colony.carry_out(:move(:gertrude, first_choice, 30))
  journey = colony.roll.convoys()[0].journey
  quote = warmth_if_diverted(colony, journey, :katherine)
  colony.carry_out(:divert(journey, :katherine))
  pass_time(edit colony, quarters: quarters)
  expect 0 < quote < 100 and quote == warmth_at(colony, :katherine)
}

// Gertrude then has beds to spare, so its people grow in number.
const spare_beds: List<Order> = [:build(:habitat, :gertrude), :build(:habitat, :gertrude)]

test "a diversion's quote counts the children who are born while it's on the road" {
  var colony = left_alone(17, orders: spare_beds).colony
  for site in [Site.valeria, :katherine] { colony.carry_out(:build(:habitat, site)) }
  colony.carry_out(:lay_cable(:gertrude, :valeria))
  colony.carry_out(:move(:gertrude, :katherine, 1))
  journey = colony.roll.convoys()[0].journey
  expect warmth_if_diverted(colony, journey, :valeria) == 0
  colony.carry_out(:divert(journey, :valeria))
  pass_time(edit colony, quarters: 5)
  expect warmth_at(colony, :valeria) == 0 and colony.roll.residents(:valeria) == 1
}

test "a move's quote counts the children who are born while it's on the road" {
  var colony = left_alone(16, orders: spare_beds).colony
  colony.carry_out(:build(:habitat, :katherine))
  colony.carry_out(:lay_cable(:gertrude, :katherine))
  expect warmth_on_arrival(colony, :gertrude, :katherine, 5) == 70
  colony.carry_out(:move(:gertrude, :katherine, 5))
  pass_time(edit colony, quarters: 5)
  expect warmth_at(colony, :katherine) == 70 and colony.roll.residents(:katherine) == 5
}

test "a move's quote leaves out a convoy that will arrive after it" {
  var colony = left_alone(15).colony
  for kind in [Kind.habitat, :habitat, :solar_field] { colony.carry_out(:build(kind, :ursula)) }
  colony.carry_out(:build(:habitat, :katherine))
  colony.carry_out(:move(:gertrude, :katherine, 40))
  colony.carry_out(:divert(colony.roll.convoys()[0].journey, :ursula))
  expect warmth_on_arrival(colony, :gertrude, :ursula, 40) == 100
  colony.carry_out(:move(:gertrude, :ursula, 40))
  pass_time(edit colony, quarters: 1)
  expect warmth_at(colony, :ursula) == 100 and colony.roll.residents(:ursula) == 40
}
