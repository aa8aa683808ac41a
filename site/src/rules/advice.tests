import json
import ./cold { find_colds }
import ./equipment { Building }
import ./forecast { Outlook, forecast }
import ./games { landing_with, left_alone, with_ice }
import ./roll { Roll }
import ./works { Works }

pub fn advice_for(colony: Colony, outlooks: [Outlook]) -> List<Advice> {
  survey = colony.survey()
  day = survey.day()
  advise(colony, survey, day, find_colds(colony, day, outlooks))
}

fn headlines(colony: Colony) -> List<Text> {
  advice_for(colony, forecast(colony)).map(it => it.headline)
}

test "advice goes away once it's followed" {
  var colony = Colony()
  expect headlines(colony)
    == ["Homes at Gertrude go cold by year 29.", "40 adults at Gertrude have no work."]
  for _ in 0..2 { colony.carry_out(:build(:ice_mine, :gertrude)) }
  expect headlines(colony) == ["Homes at Gertrude go cold by year 29."]
}

test "a neglected colony hears about its beds, its wear and at last the cold" {
  expect headlines(left_alone(10).colony).has("Gertrude has no beds for children.")
  expect headlines(left_alone(25).colony).has("Some equipment at Gertrude is worn to 75%.")
  expect headlines(left_alone(36).colony)[0] == "Homes at Gertrude get 0% of their power."
}

expect where_the_light_is(13.0, "is").starts_with("The sun is over the north.")
expect where_the_light_is(55.0, "is").starts_with("The sun is over the south.")
expect where_the_light_is(34.0, "will be").starts_with("The sun will be near the equator.")

test "a colony that's cold and poor is told how to raise money" {
  cold = Cold { site: :gertrude, severity: :deadly, onset: :today(0) }
  var colony = left_alone(34).colony
  expect not cold_advice(colony, cold).remedy.contains("salvage")
  for site in Site.all {
    _ = colony.carry_out(:build(:habitat, site)) catch _ {}
  }

  expect cold_advice(colony, cold).remedy.contains("salvage")
}

test "homes that are too cold for children are a warning, and deadly ones a danger" {
  var colony = left_alone(25).colony
  for (limit, urgency) in [(90, Urgency.warning), (70, Urgency.danger)] {
    while colony.survey().day().least_warmth() >= limit { colony.pass_quarter() }
    expect advice_for(colony, [])[0].urgency == urgency
  }
}

// Gertrude's five habitats are full, and Ursula has one, with this many people.
fn advice_on_beds(at_ursula: Size) -> (Site, Text)? {
  var roll = Roll(:gertrude)
  for _ in 0..100 { roll.add_child(:gertrude, 0) }
  for _ in 0..at_ursula { roll.add_child(:ursula, 0) }
  sites = List.filled(5, Site.gertrude) + [Site.ursula]
  works = Works { buildings: sites.map(site => Building { kind: :habitat, site, new_since: 0 }) }
  parts = `{"now":0,"credits":0,"works":` + json.encode(works) + `,"roll":` + json.encode(roll)
  advice = try full_beds(json.decode<Colony>(parts + `}`))
  (advice.site, advice.remedy)
}

test "the advice on beds names a full site that can grow, before one that can't" {
  expect advice_on_beds(40) == some((Site.ursula, "Build a habitat there."))
  expect advice_on_beds(39) is none
  expect advice_on_beds(0) == some((Site.gertrude, "Move some people to a new site."))
}

test "idle hands are offered a mine only while the ice is plentiful" {
  expect idle_hands(landing_with(40_001).colony.survey())?.remedy
    == "An ice mine there would employ up to 20."
  expect idle_hands(landing_with(each(40_000, 1, 0)).colony.survey()) is none
}

test "a thin site is offered no mine, though one can be built" {
  colony = landing_with(40_000).colony
  expect headlines(colony) == ["Homes at Gertrude go cold by year 29.", "Gertrude is thin."]
  expect colony.refusal(:build(:ice_mine, :gertrude)) is none
}

test "idle hands at a thin site don't hide fewer at a plentiful one" {
  var colony = landing_with(40_000).colony
  colony.carry_out(:build(:habitat, :ursula))
  colony.carry_out(:move(:gertrude, :ursula, 16))
  colony.pass_quarter()
  expect idle_hands(colony.survey())?.headline == "16 adults at Ursula have no work."
}

test "the advice on ice begins ten years before a site is thin, and follows the cold" {
  // The landing earns ¢1,920 a year.
  expect headlines(landing_with(59_201).colony) == headlines(Colony())
  (left, headline, remedy) = each(
    (59_200, "Gertrude will be thin in 10 years.", "Save up to move people"),
    (40_000, "Gertrude is thin.", "Move people"),
    (0, "Gertrude is worked out.", "Salvage its mines, and move people"),
  )
  colony = landing_with(left).colony
  expect headlines(colony)[0] == "Homes at Gertrude go cold by year 29."
  expect headlines(colony)[1] == headline
  expect ice_remedy(colony.survey(), :gertrude).contains(remedy)
}

test "nobody is told to move when no site has more ice" {
  var history = landing_with(0)
  for site in Site.all { history = with_ice(history, site, 0) }
  expect ice_remedy(history.colony.survey(), :gertrude).starts_with("No site has more ice.")
}
