import test_tabs { css, wait }
import ../playing { open_game, selected_site, text_of }
import ../rules/games { left_alone }

with test_tabs

test "the first screen says what to do, and its advice follows each order" {
  tab = open_game()
  expect text_of(tab, ".advice b")
    == "Homes at Gertrude go cold by year 29. | 40 adults at Gertrude have no work."
  tab.click("Build solar field")
  tab.click("Build ice mine")
  expect text_of(tab, ".advice b")
    == "Homes at Gertrude go cold by year 30. | 20 adults at Gertrude have no work."
  tab.click("Viola")
  tab.click(css(".advice:last-child"))
  expect selected_site(tab) == "Gertrude"
  tab.click("Let the years pass")
  wait(3s)
  expect text_of(tab, "#year") == "1 of 168"
}

test "the advice follows a salvage, and its undo" {
  dim_mines = "Mines at Gertrude get 3% of their power."
  tab = open_game(from: left_alone(10))
  tab.click("Salvage solar field")
  expect tab.texts(css(".advice b"))[..2] == ["Homes at Gertrude go cold by year 17.", dim_mines]
  tab.click("Undo")
  expect tab.texts(css(".advice b"))[0] == "Homes at Gertrude go cold by year 28."
  expect not tab.is_visible(dim_mines)
}
