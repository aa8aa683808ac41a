import test_tabs { css }
import ../playing { click_each, last_toast, open_game, skip_years, text_of }
import ../rules/games { landing_with, left_alone }

with test_tabs

test "each site tells of its own sky" {
  tab = open_game()
  expect text_of(tab, "#sky > *") == "Midnight sun, 98% light | Long night in year 35"
  tab.click("Calphurnia")
  expect text_of(tab, ".site hgroup > *") == "Calphurnia | South pole, 84°S · 100% richness"
  expect text_of(tab, "#sky > *") == "Polar night, 0% light | Sunrise in year 32"

  // The curve's points are years across, and darkness downward.
  curve = tab.attribute(css("figure polygon"), "points") else ""
  expect curve.contains(" 13,100 ") and curve.contains(" 55,0 ")
}

test "a field in the polar night makes nothing" {
  tab = open_game()
  tab.click("Calphurnia")
  tab.click("Build solar field")
  expect text_of(tab, ".solar_field div > *") == "1 solar field | 100% | Making 0 kW on average"
  expect text_of(tab, "#credits") == "¢4,800"
}

test "in a shortage the mines stop before the homes feel it" {
  tab = open_game(from: left_alone(10))

  // Two fields at 90% make 270 kW. The homes of 120 people draw 264, and the mines want 180.
  tab.click("Salvage solar field")
  expect text_of(tab, ".site li small")
    == "Making 270 kW on average | 60/60 miners · 3% power | 120/120 beds · 100% power"
  tab.click("Salvage solar field")
  expect text_of(tab, ".site li small")
    == "Making 135 kW on average | 60/60 miners · 0% power | 120/120 beds · 51% power"
  expect text_of(tab, "#income, #warmth") == "¢0/yr | 51%"
}

test "an order that's too dear says so, and changes nothing" {
  tab = open_game()
  for _ in 0..4 { tab.click("Build ice mine") }
  expect tab.has_text(css(".toast"), "You're ¢1,200 short.")
  expect text_of(tab, "#credits, .ice_mine b") == "¢600 | 6 ice mines"
}

test "a needless refit, or the salvage of needed beds, says why not and leaves nothing to undo" {
  tab = open_game()
  tab.click("Salvage habitat")
  expect last_toast(tab) == "Its beds are needed."
  tab.click(css("#refit-all"))
  expect last_toast(tab) == "Nothing is worn yet."
  expect text_of(tab, "#credits") == "¢6,000" and tab.is_disabled("Undo")
}

test "a refit costs what its button says, and can't be paid for twice" {
  tab = open_game()
  tab.click("Ursula")
  tab.click("Build habitat")
  skip_years(tab, 1)
  expect text_of(tab, "#credits, #refit-site, #refit-all")
    == "¢5,520 | Refit site ¢24 | Refit all ¢186"
  tab.double_click(css("#refit-all"))
  expect text_of(tab, "#credits, .condition") == "¢5,334 | 100%"
}

test "orders can be undone until time moves on" {
  tab = open_game()
  expect tab.is_disabled("Undo")
  click_each(tab, ["Build habitat", "Build ice mine", "Undo"])
  expect text_of(tab, "#credits, .site li b")
    == "¢3,600 | 3 solar fields | 3 ice mines | 4 habitats"
  skip_years(tab, 1)
  expect tab.is_disabled("Undo")
}

test "nothing suggests a mine at a worked-out site, where the old ones can still be salvaged" {
  tab = open_game(from: landing_with(100, quarters: 1))
  expect not text_of(tab, ".advice").contains("An ice mine there")
  tab.click("Build ice mine")
  expect tab.has_text(css(".toast"), "This site is worked out, so there's no ice to mine.")
  for _ in 0..3 { tab.click("Salvage ice mine") }
  expect text_of(tab, "#credits, .ice_mine div > *")
    == "¢8,800 | 0 ice mines | No ice is left to mine"
}

test "a site's panel gives its ice, and the years to its next stage while it earns" {
  set_time_limit(120s)
  (left, shown) = each(
    (160_000, "¢1,920/yr | 160,000 tonnes of ice | thin in 63 years"),
    (1000, "¢960/yr | 1,000 tonnes of ice · thin | worked out in 2 years"),
    (0, "¢0/yr | 0 tonnes of ice · worked out"),
  )
  tab = open_game(from: landing_with(left))
  expect text_of(tab, "#income, #ice figcaption > *") == shown
  share =
    tab.bounding_box(css("#ice .gauge div")).width / tab.bounding_box(css("#ice .gauge")).width
  expect (share - F64(left) / 160_000.0).abs() < 0.001
  tab.click("Ursula")
  expect text_of(tab, "#ice figcaption > *") == "136,000 tonnes of ice"
  expect tab.bounding_box(css("#ice .gauge div")).width
    == tab.bounding_box(css("#ice .gauge")).width
}
