import test_tabs { css, wait }
import ./playing { click_each, has_speed, on_map, open_game, text_of }
import ./rules/games { left_alone, pass_time, rich_landing }
import ./rules/sites { Site }
import ./rules/steward { played_for }

with test_tabs

test "the keys do what the help says" {
  tab = open_game()
  tab.click("Build habitat")
  tab.press("control+z")
  tab.press("y")
  expect text_of(tab, "#year, #credits") == "1 of 168 | ¢7,920"
  tab.click("Lay cable…")
  expect tab.count(css("#plan")) == 1
  tab.press("escape")
  expect tab.count(css("#plan")) == 0
  for (key, speed) in [("p", "Play"), ("p", "Pause"), ("f", "Fast")] {
    tab.press(key)
    expect has_speed(tab, speed)
  }
}

test "no time passes while the help is open" {
  tab = open_game()
  tab.click("Fast")
  tab.press("?")
  wait(2s)
  tab.click("Back to the colony")
  expect text_of(tab, "#year") == "0 of 168"
}

test "the help explains the ice" {
  tab = open_game()
  tab.click("Help")
  expect tab.has_text(css(".help"), "1,600 tonnes for each percent of its richness")
}

test "the help explains diverting" {
  tab = open_game()
  tab.click("Help")
  expect tab.has_text(css(".help"), "pays the fare from the old destination to the new")
}

test "every tab fits a phone" {
  tab = open_game()
  tab.resize(360, 740)
  for name in ["Colony", "People", "Chronicle"] {
    expect not tab.overflows_horizontally(css("html"))
    tab.click(css("[role=tab]", text: name))
  }

  expect not tab.overflows_horizontally(css("html"))
}

test "a large colony's cables and table fit a phone, with nothing to scroll sideways" {
  set_time_limit(120s)
  tab = open_game(from: played_for(167))
  tab.resize(320, 740)
  expect tab.count(css("#cables")) == 1 and not tab.overflows_horizontally(css(".site"))
  tab.click("Colony")
  (table, panel) = (tab.bounding_box(css("table")), tab.bounding_box(css("[role=tabpanel]")))
  expect tab.has_text(css("table"), "Calphurnia") and table.width <= panel.width
  expect not tab.overflows_horizontally(css("html"))
}

test "a large convoy and the form that diverts it fit a phone" {
  var history = rich_landing()
  for _ in 0..2 { history.carry_out(:build(:habitat, :gertrude)) }
  for _ in 0..7 { history.carry_out(:build(:solar_field, :gertrude)) }
  pass_time(edit history, years: 28)
  for _ in 0..5 {
    for site in [Site.calphurnia, :beatrice] { history.carry_out(:build(:habitat, site)) }
  }

  history.carry_out(:move(:gertrude, :calphurnia, 190))
  tab = open_game(from: history)
  tab.resize(320, 740)
  click_each(tab, ["Colony", "Divert…", on_map("Beatrice")])
  expect text_of(tab, "#plan .primary") == "Divert for ¢25,840"
  expect not tab.overflows_horizontally(css("html, #convoys, #plan, #plan .pair"))
}

test "random clicking breaks nothing" {
  set_time_limit(120s)
  tab = open_game()
  tab.run_random_steps(60)
  expect tab.count(css("#population")) == 1
}

// The crowd's tips are left out, since the People tab says the same.
test "the keyboard can reach every tooltip" {
  tab = open_game()
  for name in ["Site", "Colony", "People", "Chronicle"] {
    tab.click(css("[role=tab]", text: name))
    expect tab.count(css("[data-tip]:not(button, [tabindex='0'], .crowd *)")) == 0
  }
}

test "no panel gives a warmth for homes that nobody lives in" {
  var departed = left_alone(13)
  for _ in 0..3 { departed.carry_out(:build(:habitat, :ursula)) }
  departed.carry_out(:move(:gertrude, :ursula, 120))
  tab = open_game(from: each(departed, left_alone(60)))
  expect text_of(tab, "#warmth, .habitat small") == "– | 120 empty beds"
  tab.click("Colony")
  expect tab.has_text(css("tbody"), "–") and not tab.has_text(css("tbody"), "%")
}
