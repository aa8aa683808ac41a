import test_tabs { css, wait }
import ../playing { open_game, text_of }
import ../rules/games { left_alone }
import ../rules/steward { played_for }

with test_tabs

test "a colony that dies is told so, takes no more orders, and can land again" {
  history = left_alone(60)
  roll = history.colony.roll
  tab = open_game(from: history)
  expect text_of(tab, ".tally").ends_with(" {roll.died_old} died old, {roll.froze} froze.")
  expect text_of(tab, "#ending h2") == "The last light has gone out."
  expect tab.is_disabled("Play") and tab.is_disabled("+1 year")
  tab.click("Build habitat")
  expect tab.has_text(css(".toast"), "The game is over.")
  tab.click("Land again")
  tab.click("Abandon it")
  expect text_of(tab, "#year, #population, #ending") == "0 of 168 | 100"
}

test "the clock stops at the end of the second orbit, with a win" {
  set_time_limit(120s)
  tab = open_game(from: played_for(167))
  tab.click("Fast")
  wait(2s)
  expect text_of(tab, "#year") == "168 of 168" and tab.is_disabled("Play")
  expect tab.is_visible(
    "You win, with {text_of(tab, "#population")} colonists after two orbits. That's a world of its own."
  )
}

test "a finished colony's record is kept unless the player agrees to lose it" {
  tab = open_game(from: left_alone(60))
  tab.click("Land again")
  tab.press("escape")
  tab.reload()
  expect text_of(tab, "#year") == "36 of 168"
}
