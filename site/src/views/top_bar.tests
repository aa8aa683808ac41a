import test_tabs { wait }
import ../playing { open_game, text_of }
import ../rules/games { left_alone }

with test_tabs

test "a year brings four quarters' pay, four children and a point of wear" {
  tab = open_game()
  expect text_of(tab, "header dd") == "0 of 168 | 34°N | 100 | ¢6,000 | ¢1,920/yr | 100%"
  tab.click("+1 year")
  expect text_of(tab, "header dd") == "1 of 168 | 38°N | 104 | ¢7,920 | ¢1,900/yr | 100%"
}

test "time passes at the chosen speed, and not while it's paused or hidden" {
  tab = open_game()
  wait(3s)
  expect text_of(tab, "#year") == "0 of 168"
  tab.click("Play")
  wait(5s)
  expect text_of(tab, "#year") == "2 of 168"
  tab.click("Fast")
  wait(2s)
  expect text_of(tab, "#year") == "6 of 168"
  tab.click("Play")
  tab.hide()
  wait(60s)
  tab.show()
  wait(250ms)
  tab.click("Pause")
  wait(5s)
  expect text_of(tab, "#year") == "6 of 168"
}

test "a colony that has frozen to death isn't shown as warm" {
  expect text_of(open_game(from: left_alone(60)), "#population, #warmth") == "0 | –"
}
