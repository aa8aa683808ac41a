// A careless player. Claims say nothing of a call that panics, so this plays generated games
// through all that the page calls, and checks the things that aren't proved.
import json
import ./advice { Advice, Urgency, advice_for }
import ./colony { Colony }
import ./equipment { Kind }
import ./forecast { census_after_arrivals, forecast }
import ./games { pass_time, rich_landing, warmth_at, with_ice }
import ./history { History }
import ./orders { Order }
import ./quote { warmth_on_arrival }
import ./sites { Site }
import ./sky { Percent }
import ./survey { Survey }

// With so few sites, an order often follows on from an earlier one.
table Town | site: Site {
  home     | :gertrude
  near     | :ursula
  middle   | :adriana
  far      | :calphurnia
}

type Amount = Int where 1 <= it <= 40

// So few quarters often leave a convoy on the road.
type Delay = Int where 0 <= it <= 2

type Step =
  | build(Kind, Town)
  | salvage(Kind, Town)
  | lay_cable(Town, Town)
  | take_up_cable(Town, Town)
  | refit(Town)
  | settle(Town, people: Amount)
  | move(from: Town, to: Town, people: Amount)
  | divert(convoy: Amount, to: Town, after: Delay)
  | wait(quarters: Amount)

type Steps = List<Step> where 8 <= it.size <= 20

// A game may begin with a town's ice close to its next stage. These are percents of its deposit.
table Start   | percent: Int {
  untouched   | 100
  nearly_thin | 26
  nearly_gone | 1
  gone        | 0
}

fn give(edit history: History, order: Order) {
  if history.colony.refusal(order) is not none { return }
  before = copy history.colony
  history.carry_out(order)
  if order is :move(_, _, _) | :divert(_, _) {
    expect warmth_on_arrival(before, order) == warmth_found(before, history)
  }
}

// Follows someone whom the last order sent or turned until they settle, and reads their new home.
fn warmth_found(before: Colony, take history: History) -> Percent {
  traveler = copy history.colony.roll.people.first_where(it => not before.roll.people.has(it))
    else panic("the order moved nobody")
  while history.colony.roll.people.any(it => it.id == traveler.id and it.place is :moving(_)) {
    history.pass_quarter()
  }

  warmth_at(history.colony, traveler.bed())
}

fn play(edit history: History, step: Step) {
  match step {
    :build(kind, town) => give(edit history, :build(kind, town.site))
    :salvage(kind, town) => give(edit history, :salvage(kind, town.site))
    :lay_cable(from, to) => give(edit history, :lay_cable(from.site, to.site))
    :take_up_cable(from, to) => give(edit history, :take_up_cable(from.site, to.site))
    :refit(town) => give(edit history, :refit(:only(town.site)))
    :settle(town, people) => {
      give(edit history, :build(:habitat, town.site))
      give(edit history, :move(:gertrude, town.site, people))
    }
    :move(from, to, people) => give(edit history, :move(from.site, to.site, people))
    :divert(convoy, to, after) => {
      pass_time(edit history, quarters: after)
      convoys = history.colony.roll.convoys()
      if convoys.is_empty() { return }
      give(edit history, :build(:habitat, to.site))
      give(edit history, :divert(convoys[convoy % convoys.size].journey, to.site))
    }
    :wait(quarters) => pass_time(edit history, quarters: quarters)
  }
}

// Adds up the entries that begin with these words. Each ends in a number of colonists.
fn told_of(history: History, opening: Str) -> Int {
  history.chronicle.filter(entry => entry.text.starts_with(opening)).sum(entry => {
    words = entry.text.words().list()
    words[words.size - 2].replace(",", "").to_int() else panic("this entry has no number")
  })
}

fn expect_all_accounted_for(history: History) {
  roll = history.colony.roll
  travelers = roll.people.count(person => person.place is :moving(_))
  expect roll.convoys().sum(convoy => convoy.people) == travelers
  expect told_of(history, "A convoy leaves") == told_of(history, "A convoy reaches") + travelers
  if history.colony.now % 4 == 0 or history.colony.is_over() {
    expect told_of(history, "The cold has taken") == roll.froze
  }

  // Each of the budget's four parts is rounded down, and so is what each of the four towns makes.
  day = history.colony.survey().day()
  spent = day.budget.homes + day.budget.mines + day.budget.lost + day.budget.unused
  expect (day.readings.sum(reading => reading.made) - spent).abs() <= 3
  if history.colony.works.cables.is_empty() { expect day.budget.lost == 0 }
}

// Each site that's cold, or will be within ten years, gets one alarm, whatever the others get.
fn expect_an_alarm_for_each_cold_site(colony: Colony, advice: [Advice]) {
  (today, census) = (colony.survey().day(), census_after_arrivals(colony))
  years = List.filled_by(10, ahead => min(colony.now / 4 + ahead + 1, 168))
  days = years.map(year => Survey(colony.works, census, colony.ice, 4 * year).day())
  for site in Site.all {
    alarms = advice.filter(it => it.site == site and it.urgency != :hint).map(it => it.urgency)
    if today.at(site).warmth < 70 {
      expect alarms == [Urgency.danger]
    } else if today.at(site).warmth < 90 or days.any(day => day.at(site).warmth < 90) {
      expect alarms == [Urgency.warning]
    } else {
      expect alarms.is_empty()
    }
  }
}

// Each site with adults is named once if its ice is scarce or soon will be, after all the cold
// ones.
fn expect_advice_for_each_scarce_site(colony: Colony, advice: [Advice]) {
  survey = colony.survey()
  day = survey.day()
  after_cold = advice[advice.count(it => it.headline.starts_with("Homes at"))..]
  expect after_cold.all(it => it.urgency == :hint and not it.headline.starts_with("Homes at"))
  for site in Site.all {
    in_ten_years = colony.ice.at(site).left - 40 * day.at(site).income
    is_scarce = survey.at(site).heads.adults > 0 and in_ten_years <= 400 * site.band.ice
    named = after_cold.filter(it => it.headline.contains(" thin") or it.headline.contains("worked"))
    expect named.count(it => it.site == site) == if is_scarce { 1 } else { 0 }
  }
}

fn expect_each_stage_told_once(start: Colony, history: History) {
  for site in Site.all {
    for (limit, stage) in [(400 * site.band.ice, "thin"), (0, "worked out")] {
      is_reached = history.colony.ice.at(site).left <= limit < start.ice.at(site).left
      entries = history.chronicle.count(it => it.text.starts_with("{site.title} is {stage}"))
      expect entries == if is_reached { 1 } else { 0 }
    }
  }
}

test "in any game, the chronicle, the budget and the alarms are right, and the save reads back" (
  steps: Steps,
  at_home: Start,
  elsewhere: Start,
) {
  set_time_limit(120s)
  var history = rich_landing()
  expect history.colony.credits == 90_000
  for town in Town.all {
    ice = if town == :home { at_home } else { elsewhere }
    history = with_ice(history, town.site, 16 * town.site.band.ice * ice.percent)
  }

  start = copy history.colony
  for step in steps {
    play(edit history, step)
    expect_all_accounted_for(history)
  }

  expect json.try_decode<History>(json.encode(history)) == history
  (colony, survey) = (history.colony, history.colony.survey())
  advice = advice_for(colony, forecast(colony))
  is_deadly = not colony.is_over() and survey.day().readings.any(reading => reading.warmth < 70)
  expect (advice.first()?.urgency == some(:danger)) == is_deadly
  expect_each_stage_told_once(start, history)
  if not colony.is_over() {
    expect_an_alarm_for_each_cold_site(colony, advice)
    expect_advice_for_each_scarce_site(colony, advice)
  }
}

// Few careless games send anyone to homes that are only partly warm, where each birth, death and
// arrival on the grid changes the figure. These all do.
test "a party arrives to the warmth that was quoted, on a grid that's short of power" (
  quarters: Amount,
  steps: Steps,
) {
  set_time_limit(120s)
  var history = rich_landing()
  play(edit history, :build(:habitat, :home))
  for town in Town.all {
    play(edit history, :build(:habitat, town))
    play(edit history, :lay_cable(:home, town))
  }

  play(edit history, :salvage(:solar_field, :home))
  play(edit history, :wait(quarters))
  for town in Town.all { play(edit history, :move(:home, town, 10)) }
  for step in steps { play(edit history, step) }
}
