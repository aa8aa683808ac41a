import test_tabs { BrowserTab, becomes_true, css, wait }
import ../playing {
  landing_with, last_toast, left_alone, open_game, saved_game, selected_site, skip_years, text_of,
  with_ice,
}

with test_tabs

test "the first screen says what to do, and its advice follows each order" {
  tab = open_game()
  expect text_of(tab, ".advice b")
    == "Homes at Gertrude go cold by year 29. | 40 adults at Gertrude have no work."
  tab.click("Build solar field")
  tab.click("Build ice mine")
  expect text_of(tab, ".advice b")
    == "Homes at Gertrude go cold by year 30. | 20 adults at Gertrude have no work."
  tab.click("Viola")
  tab.click(css(".advice:last-child"))
  expect selected_site(tab) == "Gertrude"
  tab.click("Let the years pass")
  wait(3s)
  expect text_of(tab, "#year") == "1 of 168"
}

test "the advice follows a salvage, and its undo" {
  dim_mines = "Mines at Gertrude get 3% of their power."
  tab = open_game(from: left_alone(10))
  tab.click("Salvage solar field")
  expect tab.texts(css(".advice b"))[..2] == ["Homes at Gertrude go cold by year 17.", dim_mines]
  tab.click("Undo")
  expect tab.texts(css(".advice b"))[0] == "Homes at Gertrude go cold by year 28."
  expect not tab.is_visible(dim_mines)
}

test "the clock stops once when the cold is ten years off" {
  tab = open_game(from: left_alone(16))
  tab.click("Fast")
  wait(3s)
  expect text_of(tab, "#year, .is-warning b") == "18 of 168 | Homes at Gertrude go cold by year 28."
  tab.click("Fast")
  wait(1750ms)
  expect text_of(tab, "#year") == "21 of 168"
}

test "the clock stops again in the quarter that the cold turns deadly" {
  var history = left_alone(27)
  tab = open_game(from: history)
  expect run_until_stopped(tab) == history.colony.now
  tab.click("Fast")
  wait(3s)
  while history.colony.survey().day().least_warmth() >= 70 { history.pass_quarter() }
  expect tab.attribute("Pause", "aria-pressed") == some("true")
  expect text_of(tab, "#warmth") == "{history.colony.survey().day().least_warmth()}%"
}

test "the clock stops for a town's cold, even if an outpost is already freezing" {
  var history = left_alone(28)
  history.carry_out(:build(:habitat, :ursula))
  history.carry_out(:move(:gertrude, :ursula, 10))
  history.pass_quarter()
  tab = open_game(from: history)
  expect run_until_stopped(tab) == history.colony.now
  expect last_toast(tab) == "Paused. Homes at Ursula get 0% of their power."
  tab.click("Fast")
  wait(2s)
  while history.colony.survey().day().at(:gertrude).warmth >= 70 { history.pass_quarter() }
  expect tab.attribute("Pause", "aria-pressed") == some("true")
  warmth = history.colony.survey().day().at(:gertrude).warmth
  expect text_of(tab, ".is-danger b")
    == "Homes at Ursula get 0% of their power. | Homes at Gertrude get {warmth}% of their power."
}

test "the clock stops if a salvage makes the cold deadly" {
  tab = open_game(from: left_alone(5))
  for target in ["Play", "Salvage solar field", "Salvage solar field"] { tab.click(target) }
  wait(1s)
  expect tab.count(css(".is-danger")) == 1
  expect tab.attribute("Pause", "aria-pressed") == some("true")
}

test "whatever the player does to bring on the cold, the clock stops before any time passes" {
  set_time_limit(120s)
  (years, clicks) = each(
    (5, "Salvage solar field, Play, Salvage solar field"),
    (15, "Play, Salvage solar field"),
    (15, "Salvage solar field, Build solar field, Play, Undo"),
    (5, "Ursula, Build habitat, Gertrude, Move people…, Ursula, Play, Send for ¢1,800"),
  )
  tab = open_game(from: left_alone(years))
  for target in clicks.split_text(", ") { tab.click(target) }
  wait(1s)
  expect tab.attribute("Pause", "aria-pressed") == some("true") and not tab.is_disabled("Undo")
  expect tab.has_text(css(".toast"), "Paused. Homes at ")
}

// Returns the quarter in which the clock stops by itself.
fn run_until_stopped(tab: BrowserTab) -> Int {
  tab.click("Fast")
  expect becomes_true(15s, () => tab.attribute("Pause", "aria-pressed") == some("true"))
  (saved_game(tab) else panic("nothing was saved")).colony.now
}

test "the clock stops once when a site turns thin, and once when it's worked out" {
  set_time_limit(120s)
  (tonnes, news, credits) = each(
    (40_001, "Gertrude is thin, and its mines now earn half.", "¢6,480"),
    (100, "Gertrude is worked out, and its mines have stopped.", "¢6,100"),
  )
  tab = open_game(from: landing_with(tonnes))
  expect run_until_stopped(tab) == 1 and text_of(tab, "#credits") == credits
  expect tab.has_text(css(".toast"), "Paused. {news}")
  expect tab.texts(css(".advice b"))[1] == "{news.cut(',').0}."
  tab.click("Play")
  wait(2s)
  expect tab.attribute("Play", "aria-pressed") == some("true")
  tab.click("Chronicle")
  expect text_of(tab, "#year") == "1 of 168" and tab.count(css("#chronicle span", text: news)) == 1
}

test "the clock stops for the cold in the same quarters, with or without ice" {
  set_time_limit(120s)
  (years, stop) = each((17, 72), (29, 118))
  var history = landing_with(each(160_000, 1000))
  for _ in 0..4 * years { history.pass_quarter() }
  tab = open_game(from: history)

  // The later save opens with a warning.
  if years == 29 { expect run_until_stopped(tab) == 4 * years }
  expect run_until_stopped(tab) == stop
  expect tab.has_text(css(".toast"), "Paused. Homes at Gertrude")
}

test "a stop for ice doesn't swallow a warning of cold" {
  var history = left_alone(12)
  history.carry_out(:build(:habitat, :gertrude))
  for _ in 0..5 * 4 { history.pass_quarter() }

  // The next quarter's child brings the cold a year closer, which the stop's forecast finds.
  tab = open_game(from: with_ice(history, :gertrude, 40_001))
  expect run_until_stopped(tab) == 69
  expect text_of(tab, ".toast").contains("Paused. Gertrude is thin")
  expect text_of(tab, ".toast").contains("Paused. Homes at Gertrude go cold by year 27.")
}

fn salvage_two_fields() -> BrowserTab {
  tab = open_game(from: left_alone(5))
  for _ in 0..2 { tab.click("Salvage solar field") }
  tab
}

test "the clock stops at once for cold that was caused while it was paused, and then runs on" {
  tab = salvage_two_fields()
  expect run_until_stopped(tab) == 4 * 5
  expect last_toast(tab) == "Paused. Homes at Gertrude get 57% of their power."
  expect text_of(tab, "#population") == "117" and tab.is_enabled("Undo")
  tab.click("Fast")
  wait(1250ms)
  expect text_of(tab, "#year") == "7 of 168"
}

test "cold that has been undone doesn't stop the clock" {
  set_time_limit(120s)
  tab = salvage_two_fields()
  for _ in 0..2 { tab.click("Undo") }
  expect run_until_stopped(tab) == 4 * 18
  expect last_toast(tab) == "Paused. Homes at Gertrude go cold by year 28."
}

test "the clock stops at once for a warning that skipped years brought, even after a reload" {
  set_time_limit(120s)
  tab = open_game(from: left_alone(17))
  skip_years(tab, 3)
  if each(false, true) { tab.reload() }
  expect run_until_stopped(tab) == 4 * 20
  expect last_toast(tab) == "Paused. Homes at Gertrude go cold by year 28."
  expect run_until_stopped(tab) / 4 == 29
  expect last_toast(tab) == "Paused. Homes at Gertrude get 67% of their power."
}

test "the clock stops at once for a warning that a pause brought" {
  var history = left_alone(12)
  history.carry_out(:build(:habitat, :gertrude))
  for _ in 0..5 * 4 { history.pass_quarter() }
  tab = open_game(from: history)
  tab.click("Play")
  wait(750ms)
  expect tab.count(css(".is-warning")) == 0
  tab.click("Pause")
  expect tab.count(css(".is-warning")) == 1 and run_until_stopped(tab) == 69
  expect last_toast(tab) == "Paused. Homes at Gertrude go cold by year 27."
}

test "the clock stops again for deadly cold that was mended and has come back" {
  set_time_limit(120s)
  tab = salvage_two_fields()
  expect run_until_stopped(tab) == 4 * 5
  for target in each("Undo, Salvage solar field", "Build solar field, Undo").split_text(", ") {
    tab.click(target)
  }

  expect run_until_stopped(tab) == 4 * 5
}
