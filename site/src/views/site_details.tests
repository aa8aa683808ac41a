import test_tabs { css, wait }
import ../playing { left_alone, open_game, text_of }

with test_tabs

test "taking up a cable returns what its button says, and can be undone" {
  tab = open_game(from: left_alone(0, orders: [:lay_cable(:gertrude, :ursula)]))
  tab.click("Ursula")
  tab.click("Take up for ¢399 the cable to Gertrude")
  expect text_of(tab, "#credits, #cables button") == "¢5,601"
  tab.click("Undo")
  expect text_of(tab, "#credits, #cables button") == "¢5,202 | Gertrude 88% | Take up for ¢399"
}

test "a cable can be taken up though homes go cold, and the clock stops while Undo still works" {
  tab = open_game(from: left_alone(1, orders: [
    :lay_cable(:gertrude, :ursula), :build(:habitat, :ursula), :move(:gertrude, :ursula, 10),
  ]))
  for target in ["Play", "Take up for ¢395 the cable to Ursula"] { tab.click(target) }
  wait(1s)
  expect tab.has_text(css(".toast"), "Paused. Homes at Ursula get 0% of their power.")
  expect tab.attribute("Pause", "aria-pressed") == some("true")
  tab.click("Undo")
  expect text_of(tab, "#warmth") == "100%"
}
