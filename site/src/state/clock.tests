import random
import test_tabs { BrowserTab, becomes_true, css, wait }
import ../playing {
  click_each, has_speed, is_paused, last_toast, open_game, saved_game, skip_years, text_of,
}
import ../rules/advice { Advice, Urgency, advice_for }
import ../rules/forecast { Outlook, forecast }
import ../rules/games { landing_with, left_alone, pass_time, warmth_at, with_ice }
import ../rules/history { History }
import ../rules/orders { Order }
import ../rules/sites { Site }

with test_tabs

// Returns the quarter in which the clock stops by itself.
fn run_until_stopped(tab: BrowserTab) -> Int {
  tab.click("Fast")
  expect becomes_true(15s, () => is_paused(tab))
  saved_game(tab).colony.now
}

test "the clock stops once when the cold is ten years off" {
  tab = open_game(from: left_alone(16))
  tab.click("Fast")
  wait(3s)
  expect text_of(tab, "#year, .is-warning b") == "18 of 168 | Homes at Gertrude go cold by year 28."
  tab.click("Fast")
  wait(1750ms)
  expect text_of(tab, "#year") == "21 of 168"
}

test "the clock stops again in the quarter that the cold turns deadly" {
  var history = left_alone(27)
  tab = open_game(from: history)
  expect run_until_stopped(tab) == history.colony.now
  tab.click("Fast")
  wait(3s)
  while history.colony.survey().day().least_warmth() >= 70 { history.pass_quarter() }
  expect is_paused(tab)
  expect text_of(tab, "#warmth") == "{history.colony.survey().day().least_warmth()}%"
}

test "the clock stops for a town's cold, even if an outpost is already freezing" {
  var history = left_alone(28)
  history.carry_out(:build(:habitat, :ursula))
  history.carry_out(:move(:gertrude, :ursula, 10))
  history.pass_quarter()
  tab = open_game(from: history)
  expect run_until_stopped(tab) == history.colony.now
  expect last_toast(tab) == "Paused. Homes at Ursula get 0% of their power."
  tab.click("Fast")
  wait(2s)
  while warmth_at(history.colony, :gertrude) >= 70 { history.pass_quarter() }
  expect is_paused(tab)
  warmth = warmth_at(history.colony, :gertrude)
  expect text_of(tab, ".is-danger b")
    == "Homes at Ursula get 0% of their power. | Homes at Gertrude get {warmth}% of their power."
}

test "the clock stops if a salvage makes the cold deadly" {
  tab = open_game(from: left_alone(5))
  click_each(tab, ["Play", "Salvage solar field", "Salvage solar field"])
  wait(1s)
  expect tab.count(css(".is-danger")) == 1
  expect is_paused(tab)
}

test "whatever the player does to bring on the cold, the clock stops before any time passes" {
  set_time_limit(120s)
  (years, clicks) = each(
    (5, "Salvage solar field, Play, Salvage solar field"),
    (15, "Play, Salvage solar field"),
    (15, "Salvage solar field, Build solar field, Play, Undo"),
    (5, "Ursula, Build habitat, Gertrude, Move people…, Ursula, Play, Send for ¢1,800"),
  )
  tab = open_game(from: left_alone(years))
  click_each(tab, clicks.split_text(", "))
  wait(1s)
  expect is_paused(tab) and not tab.is_disabled("Undo")
  expect tab.has_text(css(".toast"), "Paused. Homes at ")
}

test "the clock stops once when a site turns thin, and once when it's worked out" {
  set_time_limit(120s)
  (tonnes, news, credits) = each(
    (40_001, "Gertrude is thin, and its mines now earn half.", "¢6,480"),
    (100, "Gertrude is worked out, and its mines have stopped.", "¢6,100"),
  )
  tab = open_game(from: landing_with(tonnes))
  expect run_until_stopped(tab) == 1 and text_of(tab, "#credits") == credits
  expect tab.has_text(css(".toast"), "Paused. {news}")
  expect tab.texts(css(".advice b"))[1] == "{news.cut(',').0}."
  tab.click("Play")
  wait(2s)
  expect has_speed(tab, "Play")
  tab.click("Chronicle")
  expect text_of(tab, "#year") == "1 of 168" and tab.count(css("#chronicle span", text: news)) == 1
}

test "the clock stops for the cold in the same quarters, with or without ice" {
  set_time_limit(120s)
  (years, stop) = each((17, 72), (29, 118))
  tab = open_game(from: landing_with(each(160_000, 1000), quarters: 4 * years))

  // The later save opens with a warning.
  if years == 29 { expect run_until_stopped(tab) == 4 * years }
  expect run_until_stopped(tab) == stop
  expect tab.has_text(css(".toast"), "Paused. Homes at Gertrude")
}

// The next quarter's child brings the cold a year closer, which only a new forecast finds.
fn one_birth_from_a_warning() -> History {
  var history = left_alone(12)
  history.carry_out(:build(:habitat, :gertrude))
  pass_time(edit history, years: 5)
  history
}

test "a stop for ice doesn't swallow a warning of cold" {
  tab = open_game(from: with_ice(one_birth_from_a_warning(), :gertrude, 40_001))
  expect run_until_stopped(tab) == 69
  expect text_of(tab, ".toast").contains("Paused. Gertrude is thin")
  expect text_of(tab, ".toast").contains("Paused. Homes at Gertrude go cold by year 27.")
}

fn salvage_two_fields() -> BrowserTab {
  tab = open_game(from: left_alone(5))
  for _ in 0..2 { tab.click("Salvage solar field") }
  tab
}

test "the clock stops at once for cold that was caused while it was paused, and then runs on" {
  tab = salvage_two_fields()
  expect run_until_stopped(tab) == 4 * 5
  expect last_toast(tab) == "Paused. Homes at Gertrude get 57% of their power."
  expect text_of(tab, "#population") == "117" and tab.is_enabled("Undo")
  tab.click("Fast")
  wait(1250ms)
  expect text_of(tab, "#year") == "7 of 168"
}

test "cold that has been undone doesn't stop the clock" {
  set_time_limit(120s)
  tab = salvage_two_fields()
  for _ in 0..2 { tab.click("Undo") }
  expect run_until_stopped(tab) == 4 * 18
  expect last_toast(tab) == "Paused. Homes at Gertrude go cold by year 28."
}

test "the clock stops at once for a warning that skipped years brought, even after a reload" {
  set_time_limit(120s)
  tab = open_game(from: left_alone(17))
  skip_years(tab, 3)
  if each(false, true) { tab.reload() }
  expect run_until_stopped(tab) == 4 * 20
  expect last_toast(tab) == "Paused. Homes at Gertrude go cold by year 28."
  expect run_until_stopped(tab) / 4 == 29
  expect last_toast(tab) == "Paused. Homes at Gertrude get 67% of their power."
}

test "the clock stops at once for a warning that a pause brought" {
  tab = open_game(from: one_birth_from_a_warning())
  tab.click("Play")
  wait(750ms)
  expect tab.count(css(".is-warning")) == 0
  tab.click("Pause")
  expect tab.count(css(".is-warning")) == 1 and run_until_stopped(tab) == 69
  expect last_toast(tab) == "Paused. Homes at Gertrude go cold by year 27."
}

test "the clock stops again for deadly cold that was mended and has come back" {
  set_time_limit(120s)
  tab = salvage_two_fields()
  expect run_until_stopped(tab) == 4 * 5
  click_each(tab, each("Undo, Salvage solar field", "Build solar field, Undo").split_text(", "))

  expect run_until_stopped(tab) == 4 * 5
}

// The rest plays generated games on the page, beside a model of when the clock has to stop.
table Town | site: Site {
  home     | :gertrude
  outpost  | :ursula
}

type Step = salvage(Town) | build(Town) | undo | skip_a_year | reload | run

// The outpost has one field, so these often bring on the cold and end it between two runs.
const likely_steps: List<Step> = [
  :salvage(:home), :salvage(:outpost), :salvage(:outpost), :build(:home), :build(:outpost), :undo,
  :undo, :skip_a_year, :reload, :run, :run, :run,
]

// `stopped_for` has each site's warning and danger, from when the clock stops until they end.
type Model {
  history: History,
  outlooks: List<Outlook> = [],
  earlier: List<History> = [],
  stopped_for: List<(Site, Urgency)> = [],
}

fn Model.alarms(self) -> List<Advice> {
  advice_for(@history.colony, @outlooks).filter(it => it.urgency != :hint)
}

// Deadly cold is a warning too, so it's no news when it eases to one.
fn Model.standing(self) -> List<(Site, Urgency)> {
  @alarms().flat_map(it => [(it.site, it.urgency), (it.site, Urgency.warning)])
}

fn Model.news(self) -> Advice? {
  @alarms().first_where(it => not @stopped_for.has((it.site, it.urgency)))
}

fn Model.look(edit self, renews_forecast: Bool = true) {
  if renews_forecast { @outlooks = forecast(@history.colony) }
  standing = @standing()
  @stopped_for.retain(it => standing.has(it))
}

fn Model.pass_quarter(edit self) {
  @history.pass_quarter()
  @earlier.clear()
  @look(renews_forecast: @history.colony.now % 4 == 0)
}

fn Model.give(edit self, tab: BrowserTab, town: Town, button: Str, order: Order) {
  if @history.colony.refusal(order) is not none { return }
  click_each(tab, [town.site.title, button])
  @earlier.push(@history)
  @history.carry_out(order)
}

fn Model.run(edit self, tab: BrowserTab) {
  tab.click("Fast")
  wait(750ms)
  has_stopped = is_paused(tab)
  if not has_stopped { tab.click("Pause") }
  end = saved_game(tab).colony.now
  while @history.colony.now < end {
    // No quarter passes, so nobody freezes, under cold that the clock hasn't stopped for.
    expect @news() is none
    @pass_quarter()
  }

  if not has_stopped or @history.colony.is_over() { return }

  // Nor does it stop for nothing, or twice for one thing.
  expect some(last_toast(tab)) == @news().map(it => "Paused. {it.headline}")
  @look()
  @stopped_for = @standing()
}

// Each step takes a real browser, so it's a few long games, and not the usual hundreds of inputs.
test "the clock stops once for each cold, whatever brought it, before a quarter passes" {
  set_time_limit(120s)
  year = each(8, 11, 14, 17, 20, 23, 26, 28)
  var dice = random.new(u64(year))
  var model = Model {
    history: left_alone(year, orders: [
      :build(:habitat, :ursula), :build(:solar_field, :ursula), :move(:gertrude, :ursula, 10),
    ]),
  }

  tab = open_game(from: model.history)
  for _ in 0..40 {
    if model.history.colony.is_over() { return }
    model.look()
    match likely_steps[dice.below(likely_steps.size)] {
      :salvage(it) => model.give(tab, it, "Salvage solar field", :salvage(:solar_field, it.site))
      :build(it) => model.give(tab, it, "Build solar field", :build(:solar_field, it.site))
      :undo => if model.earlier.pop() is some(history) {
        tab.click("Undo")
        model.history = history
      }
      :skip_a_year => {
        tab.click("+1 year")
        for _ in 0..4 { model.pass_quarter() }
      }
      :reload => {
        tab.reload()
        model = Model { history: model.history }
      }
      :run => model.run(tab)
    }

    expect saved_game(tab) == model.history
  }
}
