import json
import test_tabs { BrowserTab, css }
import ../playing {
  click_each, has_speed, is_paused, open_game, selected_site, skip_years, store_save, text_of,
}
import ../rules/games { left_alone, pass_time, rich_landing }
import ../rules/history { History }

with test_tabs

// Katherine is 140° due south of Gertrude, which is 1,928 km.
test "a cable costs and carries what its quote says" {
  tab = open_game()
  tab.click("Lay cable…")
  tab.click("Katherine")
  expect text_of(tab, "#plan p") == "It's 1,928 km, so 42% of the power will get through."
  tab.click("Lay for ¢3,856")
  expect text_of(tab, "#credits, #cables button") == "¢2,144 | Katherine 42% | Take up for ¢1,928"
  click_each(tab, ["Katherine 42%", "Lay cable…", "Gertrude"])
  expect tab.is_visible("A cable already joins these sites.") and tab.is_disabled("Lay for ¢3,856")
}

test "a plan that's dropped costs nothing, and picks select again" {
  tab = open_game()
  tab.click("Lay cable…")
  tab.click("Gertrude")
  expect tab.is_visible("Pick a site on the globe or the map.")
  click_each(tab, ["Ursula", "Cancel", "Viola"])
  expect selected_site(tab) == "Viola" and text_of(tab, "#credits") == "¢6,000"
}

test "a plan pauses the clock, keeps its site's panel, and is dropped by following advice" {
  tab = open_game(from: left_alone(17))
  tab.click("Play")
  expect has_speed(tab, "Play")
  tab.click("Lay cable…")
  expect is_paused(tab)
  tab.click("Viola")
  expect text_of(tab, ".site h2, #plan h3") == "Gertrude | Cable from Gertrude to Viola"
  tab.click(css(".advice:first-child"))
  expect tab.count(css("#plan")) == 0
}

fn plan_move_south() -> BrowserTab {
  tab = open_game()
  click_each(tab, ["Katherine", "Build habitat", "Gertrude", "Move people…", "Katherine"])

  tab
}

test "those who move leave at once, and arrive when the quote says" {
  tab = plan_move_south()
  tab.type("How many", "12")
  expect text_of(tab, "#plan p")
    == "It costs ¢152 each, and takes 15 months. | Homes there would get 0% of their power."
  tab.click("Send for ¢1,824")
  expect text_of(tab, "#population, #residents h3")
    == "100 | 88 adults (28 without work), 0 children"
  tab.click("Katherine")
  skip_years(tab, 1)
  expect text_of(tab, "#residents h3") == "0 adults (0 without work), 0 children, 12 on the way"
  expect tab.count(css(".crowd .traveling")) == 12
  skip_years(tab, 1)

  expect text_of(tab, "#residents h3") == "12 adults (12 without work), 0 children"
  expect tab.count(css(".crowd .chilled")) == 12
}

test "the form quotes the warmth that the site's panel shows when the party has arrived" {
  var history = left_alone(16, orders: [:build(:habitat, :gertrude), :build(:habitat, :gertrude)])
  history.carry_out(:build(:habitat, :katherine))
  history.carry_out(:lay_cable(:gertrude, :katherine))
  tab = open_game(from: history)
  click_each(tab, ["Move people…", "Katherine"])
  tab.type("How many", "5")
  expect tab.is_visible("Homes there would get 70% of their power.")
  history.carry_out(:move(:gertrude, :katherine, 5))
  pass_time(edit history, quarters: 5)
  store_save(tab, json.encode(history))
  click_each(tab, ["Cancel", "Katherine"])
  expect text_of(tab, ".habitat small") == "5/40 beds · 70% power"
}

test "a move needs a sensible number, the people, the beds and the money" {
  tab = plan_move_south()
  for (typed, reason) in [
    ("101", "This site has 100 residents."),
    ("41", "That site has 40 free beds. Build a habitat there."),
    ("24", "You're ¢48 short."),
    ("", ""),
    ("0", ""),
    ("-3", ""),
    ("2.5", ""),
  ] {
    tab.type("How many", typed)
    tab.press("enter")
    expect text_of(tab, "#plan p[role=status]") == reason
    expect tab.is_disabled(css("#plan .primary")) and text_of(tab, "#credits") == "¢3,600"
  }
}

test "a move that's refused for beds suggests a fifth habitat, but not a sixth" {
  (habitats, reason) = each(
    (4, "That site has 3 free beds. Build a habitat there."),
    (5, "That site has 43 free beds. It has no room to grow."),
  )
  var history = rich_landing()
  for _ in 0..habitats { history.carry_out(:build(:habitat, :ursula)) }
  var roll = copy history.colony.roll
  for _ in 0..157 { roll.add_child(:ursula, 0) }
  crowded = json.encode(history).replace(json.encode(history.colony.roll), json.encode(roll))
  tab = open_game(from: json.decode<History>(crowded))
  click_each(tab, ["Move people…", "Ursula"])
  tab.type("How many", "44")
  expect text_of(tab, "#plan p[role=status]") == reason
  expect tab.is_disabled(css("#plan .primary"))
}
