import test_tabs { css }
import ../playing { click_each, open_game, text_of }
import ../rules/games { left_alone }

with test_tabs

test "the colony's tab accounts for every kilowatt, and leads to each site" {
  tab = open_game(from: left_alone(13, orders: [
    :build(:solar_field, :ursula), :lay_cable(:gertrude, :ursula),
  ]))
  tab.click("Colony")

  // At midsummer each field makes 130 kW. Gertrude needs 61 more, and the cable passes 86.5%.
  expect text_of(tab, "#budget dd") == "271 kW | 180 kW | 10 kW | 59 kW"
  expect text_of(tab, "tbody :is(th, td)")
    == "Gertrude | 120 | 390 | 100% | 1,668 | 136,556 | Ursula | 0 | 130 | – | 0 | 136,000"
  tab.click(css("tbody button", text: "Ursula"))
  expect text_of(tab, ".site h2") == "Ursula"
}

test "a colonist can be found by name, and followed on their way" {
  tab = open_game(from: left_alone(0, orders: [
    :build(:habitat, :ursula), :move(:gertrude, :ursula, 1),
  ]))
  tab.click("People")
  tab.type("Find a colonist", "Ursula")
  expect text_of(tab, "tbody :is(th, td)") == "Nadia Okafor | 36 | To Ursula | Well"
  tab.click("+1 year")
  tab.type("Find a colonist", "Nadia Okafor")
  expect text_of(tab, "tbody :is(th, td)") == "Nadia Okafor | 37 | Ursula | Chilled"
  expect text_of(tab, ".tally") == "100 landed, 4 born, 0 died old, 0 froze."
}

test "the chronicle has the newest news first" {
  tab = open_game(from: left_alone(1))
  tab.click("Chronicle")
  expect text_of(tab, "#chronicle span")
    == "Zora Garza is the first child born on Titania. | 100 founders land near the north pole."
}

test "leaving the site's tab drops its plan, and picking a site goes back there" {
  tab = open_game()
  click_each(tab, ["Lay cable…", "Chronicle", "Viola"])
  expect text_of(tab, ".site h2") == "Viola" and tab.is_visible("Lay cable…")
}

test "the roll says who is chilled, as the site's crowd does to the pointer" {
  tab = open_game(from: left_alone(1, orders: [
    :build(:habitat, :ursula), :move(:gertrude, :ursula, 1),
  ]))
  tab.click("Ursula")
  expect tab.attribute(css(".crowd .chilled"), "data-tip") == some("Nadia Okafor, 37")
  tab.click("People")
  tab.type("Find a colonist", "chilled")
  expect text_of(tab, "tbody tr > :first-child") == "Nadia Okafor"
}
