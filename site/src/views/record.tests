import test_tabs { BrowserTab, css, wait }
import ../playing { click_each, open_game, text_of }
import ../rules/games { left_alone }

with test_tabs

fn x_of(tab: BrowserTab, year: Int) -> F64 {
  58.0 + (tab.bounding_box(css("#record")).width - 58.0) * (F64(year) - 0.6) / 168.0
}

// The level of prosperity whose color is at this point, if any is.
fn level_at(tab: BrowserTab, year: Int, y: F64) -> Prosperity? {
  color = tab.color_at(css("#record"), x_of(tab, year), y)
  Prosperity.all.first_where(
    level => level.color == "#{color.r.hex(2)}{color.g.hex(2)}{color.b.hex(2)}"
  )
}

test "each band has the color of its fortune and the thickness of its people" {
  tab = open_game(from: left_alone(2, orders: [
    :build(:habitat, :adriana), :move(:gertrude, :adriana, 2),
  ]))
  wait(250ms)
  (pole, equator, south) = (8.5, 59.5, 110.5)
  expect level_at(tab, 1, pole) == some(:thriving)
    and level_at(tab, 1, pole + 5.0) == some(:thriving)
  expect level_at(tab, 1, equator) == some(:freezing) and level_at(tab, 1, equator + 5.0) is none
  expect level_at(tab, 1, south) is none and level_at(tab, 3, pole) is none
  tab.point_at(css("#record"), x_of(tab, 1), 30.0)
  expect text_of(tab, "#reading") == "Year 1: 102 thriving at 84°N, 2 at 0° (some freezing)"
}

test "the forecast shows the cold to come, and changes with what's built" {
  tab = open_game()
  wait(250ms)
  expect level_at(tab, 5, 125.0) == some(:thriving)
  expect level_at(tab, 40, 143.5) == some(:freezing) and level_at(tab, 40, 140.0) is none
  click_each(tab, ["Lay cable…", "Katherine", "Lay for ¢3,856", "Katherine", "Build solar field"])

  tab.point_at(css("#record"), x_of(tab, 40), 30.0)

  // The field averages 53% of 90 kW, of which the worn cable passes 19%. The homes need 280 kW.
  expect text_of(tab, "#reading") == "Year 40: forecast warmth 3%, income ¢0"
}

test "with everyone on the road, nobody is at home, and the forecast is for where they're bound" {
  tab = open_game(from: left_alone(15))
  click_each(tab, [
    "Calphurnia", "Build habitat", "Build habitat", "Build habitat", "Gertrude", "Move people…",
    "Calphurnia",
  ])

  tab.type("How many", "120")
  click_each(tab, ["Send for ¢20,040", "+1 year"])
  expect text_of(tab, "#population, #credits, #warmth") == "120 | ¢2,085 | –"
  for (year, reading) in [
    (16, "Year 16: nobody at home"),
    (58, "Year 58: forecast warmth 0%, income ¢0"),
    (59, "Year 59: beyond the forecast"),
  ] {
    tab.point_at(css("#record"), x_of(tab, year), 30.0)
    expect text_of(tab, "#reading") == reading
  }
}

test "the light is behind the bands, and the keys read the years too" {
  tab = open_game()
  wait(250ms)
  expect tab.color_at(css("#record"), x_of(tab, 55), 110.0).r == 82
  expect tab.color_at(css("#record"), x_of(tab, 55), 8.0).r == 12
  tab.press_in(css("#record"), "right")
  expect text_of(tab, "#reading") == "Year 1: forecast warmth 100%, income ¢1,900"
  tab.press("tab")
  expect text_of(tab, "#reading") == ""
}

test "the keyboard can find out what the legend's colors mean" {
  tab = open_game()
  tab.press_in(css("#record"), "shift+tab")
  wait(1s)
  expect text_of(tab, "[role=tooltip]") == Prosperity.thriving.meaning
}
