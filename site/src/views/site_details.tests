import test_tabs { css, wait }
import ../playing { click_each, is_paused, open_game, text_of }
import ../rules/games { left_alone }

with test_tabs

test "taking up a cable returns what its button says, and can be undone" {
  tab = open_game(from: left_alone(0, orders: [:lay_cable(:gertrude, :ursula)]))
  tab.click("Ursula")
  tab.click("Take up for ¢399 the cable to Gertrude")
  expect text_of(tab, "#credits, #cables button") == "¢5,601"
  tab.click("Undo")
  expect text_of(tab, "#credits, #cables button") == "¢5,202 | Gertrude 88% | Take up for ¢399"
}

test "a cable can be taken up though homes go cold, and the clock stops while Undo still works" {
  tab = open_game(from: left_alone(1, orders: [
    :lay_cable(:gertrude, :ursula), :build(:habitat, :ursula), :move(:gertrude, :ursula, 10),
  ]))
  click_each(tab, ["Play", "Take up for ¢395 the cable to Ursula"])
  wait(1s)
  expect tab.has_text(css(".toast"), "Paused. Homes at Ursula get 0% of their power.")
  expect is_paused(tab)
  tab.click("Undo")
  expect text_of(tab, "#warmth") == "100%"
}

test "a cable mends a site's unused fields, but not its lack of miners" {
  no_cable = "No cable reaches these fields, so nobody can use their power."
  tab = open_game()
  click_each(tab, ["Ursula", "Build solar field", "Build ice mine"])
  expect text_of(tab, ".ice_mine small") == "No adults live here to work"
  expect tab.is_visible(no_cable)
  click_each(tab, ["Lay cable…", "Gertrude", "Lay for ¢798"])
  expect text_of(tab, "#credits, .ice_mine small") == "¢2,202 | No adults live here to work"
  expect not tab.is_visible(no_cable)
}
