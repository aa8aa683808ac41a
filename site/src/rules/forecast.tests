import ./games { convoy_game, landing_with, left_alone, pass_time }
import ./quote { warmth_on_arrival }
import ./steward { played_for }

// A site where nobody lives lacks nothing.
fn only_at(home: Site, warmth: Percent) -> Warmths {
  Site.all.map(site => if site == home { warmth } else { 100 })
}

test "the first forecast runs to the far side of the first sunset" {
  outlooks = forecast(Colony())
  expect outlooks.size == 42

  // In year 10 the fields make 405 kW and the homes draw 220, so 60 miners work mines at 90%.
  expect outlooks[9] == Outlook { year: 10, warmths: only_at(:gertrude, 100), yearly_income: 1728 }
  expect outlooks[41] == Outlook { year: 42, warmths: only_at(:gertrude, 0), yearly_income: 0 }
}

test "a cold destination is forecast before anyone reaches it" {
  var colony = Colony()
  colony.carry_out(:build(:habitat, :calphurnia))
  colony.carry_out(:move(:gertrude, :calphurnia, 5))
  first = forecast(colony)[0]
  expect first.year == 1 and first.warmths == only_at(:calphurnia, 0)
}

test "the forecast doesn't put children to work, or run past the end of the game" {
  expect census_after_arrivals(left_alone(10).colony)[0]
    == Headcount { residents: 120, adults: 100 }
  expect forecast(played_for(166).colony).map(outlook => outlook.year) == [167, 168]
}

test "the forecast's income stops with the ice, and its warmth doesn't" {
  outlooks = forecast(landing_with(1000).colony)

  // The first year takes 960 tonnes, and the next quarter takes the last 40.
  expect outlooks[0].yearly_income == 4 * 40 and outlooks[1..].all(it => it.yearly_income == 0)
  expect outlooks.map(it => it.warmths) == forecast(Colony()).map(it => it.warmths)
}

// For three years the landing's mines have all their miners and power, so the forecast can be
// exact.
test "the forecast's income halves and stops when the game's does, from any quarter of the year" {
  var colony = landing_with(each(100, 960, 961, 2000, 41_920, 41_921, 44_000)).colony
  pass_time(edit colony, quarters: each(0..4))
  outlooks = forecast(colony)
  for outlook in outlooks[..3] {
    while colony.now < 4 * outlook.year { colony.pass_quarter() }
    expect outlook.yearly_income == colony.survey().day().yearly_income()
  }
}

test "the forecast follows a diverted convoy" {
  var colony = convoy_game(quarters: 4).colony
  journey = colony.roll.convoys()[0].journey
  expect forecast(colony)[0].warmths == only_at(:katherine, 0)
  (to, warmth) = each((Site.imogen, Percent(100)), (Site.valeria, Percent(0)))
  expect warmth_on_arrival(colony, :divert(journey, to)) == warmth
  colony.carry_out(:divert(journey, to))
  expect forecast(colony)[0].warmths == only_at(to, warmth)
}
