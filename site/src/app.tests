import test_tabs { becomes_true, css, wait }
import ./playing { has_speed, is_paused, last_toast, open_game, text_of }
import ./rules/games { left_alone }

with test_tabs

test "the first clicks in README.md give its figures" {
  set_time_limit(120s)
  tab = open_game()
  expect text_of(tab, "#year, #population, #credits, #income")
    == "0 of 168 | 100 | ¢6,000 | ¢1,920/yr"
  expect tab.is_visible("40 adults at Gertrude have no work.")
  tab.click(css("button", text: "¢1,800"))
  expect text_of(tab, "#credits, #income") == "¢4,200 | ¢2,508/yr"
  tab.click(css("button", text: "¢1,200"))
  expect text_of(tab, "#credits, #income") == "¢3,000 | ¢2,560/yr"
  expect text_of(tab, ".ice_mine small") == "80/80 miners · 100% power"
  tab.click("+1 year")
  expect text_of(tab, "#population, #credits") == "104 | ¢5,560"
  tab.click("Fast")
  expect becomes_true(15s, () => is_paused(tab))
  expect text_of(tab, "#year, #credits") == "20 of 168 | ¢48,232"
  expect last_toast(tab) == "Paused. Homes at Gertrude go cold by year 30."
}

test "the keys do what the help says" {
  tab = open_game()
  tab.click("Build habitat")
  tab.press("control+z")
  tab.press("y")
  expect text_of(tab, "#year, #credits") == "1 of 168 | ¢7,920"
  tab.click("Lay cable…")
  expect tab.count(css("#plan")) == 1
  tab.press("escape")
  expect tab.count(css("#plan")) == 0
  for (key, speed) in [("p", "Play"), ("p", "Pause"), ("f", "Fast")] {
    tab.press(key)
    expect has_speed(tab, speed)
  }
}

test "no time passes while the help is open" {
  tab = open_game()
  tab.click("Fast")
  tab.press("?")
  wait(2s)
  tab.click("Back to the colony")
  expect text_of(tab, "#year") == "0 of 168"
}

test "the help explains the ice" {
  tab = open_game()
  tab.click("Help")
  expect tab.has_text(css(".help"), "1,600 tonnes for each percent of its richness")
}

test "the help explains diverting" {
  tab = open_game()
  tab.click("Help")
  expect tab.has_text(css(".help"), "pays the fare from the old destination to the new")
}

test "random clicking breaks nothing" {
  set_time_limit(120s)
  tab = open_game()
  tab.run_random_steps(60)
  expect tab.count(css("#population")) == 1
}

// The crowd's tips are left out, since the People tab says the same.
test "the keyboard can reach every tooltip" {
  tab = open_game()
  for name in ["Site", "Colony", "People", "Chronicle"] {
    tab.click(css("[role=tab]", text: name))
    expect tab.count(css("[data-tip]:not(button, [tabindex='0'], .crowd *)")) == 0
  }
}

test "no panel gives a warmth for homes that nobody lives in" {
  var departed = left_alone(13)
  for _ in 0..3 { departed.carry_out(:build(:habitat, :ursula)) }
  departed.carry_out(:move(:gertrude, :ursula, 120))
  tab = open_game(from: each(departed, left_alone(60)))
  expect text_of(tab, "#warmth, .habitat small") == "– | 120 empty beds"
  tab.click("Colony")
  expect tab.has_text(css("tbody"), "–") and not tab.has_text(css("tbody"), "%")
}
