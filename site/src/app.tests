import test_tabs { css, wait }
import ./playing { has_speed, open_game, text_of }
import ./rules/games { left_alone }

with test_tabs

test "the keys do what the help says" {
  tab = open_game()
  tab.click("Build habitat")
  tab.press("control+z")
  tab.press("y")
  expect text_of(tab, "#year, #credits") == "1 of 168 | ¢7,920"
  tab.click("Lay cable…")
  expect tab.count(css("#plan")) == 1
  tab.press("escape")
  expect tab.count(css("#plan")) == 0
  for (key, speed) in [("p", "Play"), ("p", "Pause"), ("f", "Fast")] {
    tab.press(key)
    expect has_speed(tab, speed)
  }
}

test "no time passes while the help is open" {
  tab = open_game()
  tab.click("Fast")
  tab.press("?")
  wait(2s)
  tab.click("Back to the colony")
  expect text_of(tab, "#year") == "0 of 168"
}

test "the help explains the ice" {
  tab = open_game()
  tab.click("Help")
  expect tab.has_text(css(".help"), "1,600 tonnes for each percent of its richness")
}

test "the help explains diverting" {
  tab = open_game()
  tab.click("Help")
  expect tab.has_text(css(".help"), "pays the fare from the old destination to the new")
}

test "random clicking breaks nothing" {
  set_time_limit(120s)
  tab = open_game()
  tab.run_random_steps(60)
  expect tab.count(css("#population")) == 1
}

// The crowd's tips are left out, since the People tab says the same.
test "the keyboard can reach every tooltip" {
  tab = open_game()
  for name in ["Site", "Colony", "People", "Chronicle"] {
    tab.click(css("[role=tab]", text: name))
    expect tab.count(css("[data-tip]:not(button, [tabindex='0'], .crowd *)")) == 0
  }
}

test "no panel gives a warmth for homes that nobody lives in" {
  var departed = left_alone(13)
  for _ in 0..3 { departed.carry_out(:build(:habitat, :ursula)) }
  departed.carry_out(:move(:gertrude, :ursula, 120))
  tab = open_game(from: each(departed, left_alone(60)))
  expect text_of(tab, "#warmth, .habitat small") == "– | 120 empty beds"
  tab.click("Colony")
  expect tab.has_text(css("tbody"), "–") and not tab.has_text(css("tbody"), "%")
}
