import test_tabs { BrowserTab, TestColor, css, wait }
import ../playing { open_game, selected_site }
import ../rules/games { diversion, left_alone, pass_time, rich_landing, with_ice }
import ../rules/history { History }

with test_tabs

// A point on the canvas, given in the moon's radii from its center, with y upward.
fn spot(tab: BrowserTab, x: F64, y: F64) -> (F64, F64) {
  box = tab.bounding_box(css("#globe"))
  radius = 0.44 * min(box.width, box.height)
  (box.width / 2.0 + x * radius, box.height / 2.0 - y * radius)
}

fn color(tab: BrowserTab, x: F64, y: F64) -> TestColor {
  (across, down) = spot(tab, x, y)
  tab.color_at(css("#globe"), across, down)
}

test "the north is lit at the landing, and the south is dark" {
  tab = open_game()
  wait(1s)
  expect color(tab, -0.3, 0.9).r > 120
  expect color(tab, 0.3, -0.9).r < 30
}

fn point(tab: BrowserTab, x: F64, y: F64) {
  (across, down) = spot(tab, x, y)
  tab.point_at(css("#globe"), across, down)
}

fn click(tab: BrowserTab, x: F64, y: F64) {
  point(tab, x, y)
  tab.pointer_down()
  tab.pointer_up()
}

// Adriana is on the equator, with Helena 60° to its east and Nerissa 60° to its west.
fn face_adriana(from: History? = none) -> BrowserTab {
  tab = open_game(from: from)
  tab.click("Adriana")
  wait(2s)
  tab
}

test "a click picks the site under it, and a click on bare ground picks nothing" {
  tab = face_adriana()
  click(tab, 0.866, 0.0)
  expect selected_site(tab) == "Helena"
  click(tab, 0.4, 0.0)
  expect selected_site(tab) == "Helena"

  // Octavia is right behind Adriana.
  click(tab, 0.0, 0.0)
  expect selected_site(tab) == "Adriana"
}

test "a drag turns the globe, and picks nothing" {
  tab = face_adriana()
  point(tab, -0.181, 0.0)
  tab.pointer_down()
  point(tab, 0.866, 0.0)
  tab.pointer_up()
  click(tab, 0.0, 0.0)
  expect selected_site(tab) == "Nerissa"
}

test "a touch that's interrupted picks nothing, and lets the globe turn with time" {
  tab = face_adriana()
  (across, down) = spot(tab, 0.866, 0.0)
  tab.finger_down(css("#globe"), across, down)
  tab.cancel_touch()
  expect selected_site(tab) == "Adriana"
  tab.click("Play")
  wait(4s)
  click(tab, 0.0, 0.0)
  expect selected_site(tab) == "Nerissa"
}

test "pointing at a year shows its light, and the fields that it dims" {
  tab = face_adriana()
  tab.click("Build solar field")
  petal = 19.0 / 220.0
  wait(250ms)
  expect color(tab, 0.2, 0.65).r > 100 and color(tab, -0.35, -0.85).r < 30
  expect color(tab, 0.0, petal).r == 255

  // A third of the way along is midwinter in the north.
  tab.point_at(css("#record"), 330.0, 30.0)
  wait(250ms)
  expect color(tab, 0.2, 0.65).r < 30 and color(tab, -0.35, -0.85).r > 100
  expect color(tab, 0.0, petal).g < 140
  tab.hover("Play")
  wait(250ms)
  expect color(tab, 0.0, petal).g > 200
}

test "a cable is blue while it's idle, and gold once it carries power" {
  tab = face_adriana(from: left_alone(0, orders: [:lay_cable(:adriana, :helena)]))
  idle = color(tab, 0.5, 0.0)
  expect idle.b > idle.r
  tab.close()

  // It's noon at Adriana, so that's where Helena's homes get their power.
  var history = left_alone(3, orders: [:lay_cable(:adriana, :helena), :build(:habitat, :helena)])
  history.carry_out(:build(:solar_field, :adriana))
  history.carry_out(:move(:gertrude, :helena, 10))
  pass_time(edit history, years: 1)
  later = face_adriana(from: history)
  expect color(later, 0.5, 0.0).r > color(later, 0.5, 0.0).b + 50
}

test "a convoy is drawn as far along as its journey is" {
  var history =
    left_alone(0, orders: [:build(:habitat, :calphurnia), :move(:gertrude, :calphurnia, 9)])
  pass_time(edit history, quarters: 3)

  // Halfway from pole to pole is on the equator, 15° west of Adriana.
  tab = face_adriana(from: history)
  expect color(tab, -0.259, 0.0) == TestColor { r: 255, g: 255, b: 255, a: 255 }
}

test "a diverted convoy is drawn on the way from where it turned to its new site" {
  var history = rich_landing()
  for site in [Site.calphurnia, :helena] { history.carry_out(:build(:habitat, site)) }
  history.carry_out(:move(:gertrude, :calphurnia, 9))
  pass_time(edit history, quarters: 3)
  history.carry_out(diversion(history.colony, :calphurnia, :helena))
  pass_time(edit history, quarters: 2)

  // It turned at the equator, and has gone half of the 75° to Helena, so it's 22.5° east of
  // Adriana.
  tab = face_adriana(from: history)
  expect color(tab, 0.383, 0.0) == TestColor { r: 255, g: 255, b: 255, a: 255 }
}

test "a field in the night is blue, and a cold dome is red" {
  tab = open_game(from: left_alone(1, orders: [
    :build(:solar_field, :octavia), :build(:habitat, :octavia), :move(:gertrude, :octavia, 5),
  ]))

  // It's midnight at Octavia.
  tab.click("Octavia")
  wait(2s)
  petal = color(tab, 0.0, 19.0 / 220.0)
  expect petal.b > petal.r
  expect color(tab, 0.0, 0.0) == TestColor { r: 240, g: 80, b: 110, a: 255 }
}

// This is whether a dark tag under the middle site's name reaches so many pixels to the side.
fn has_tag_at(tab: BrowserTab, across: F64) -> Bool {
  color(tab, across / 220.0, -45.5 / 220.0).r < 60
}

test "a thin site has a short tag, and a worked-out one a longer tag" {
  set_time_limit(120s)
  (tonnes, tagged) = each((22_001, (false, false)), (22_000, (true, false)), (0, (true, true)))
  tab = face_adriana(from: with_ice(History(), :adriana, tonnes))
  expect (has_tag_at(tab, 0.0), has_tag_at(tab, 25.0)) == tagged
}

fn valeria_on_a_phone(tonnes: Int) -> BrowserTab {
  var history = rich_landing()
  history.carry_out(:build(:habitat, :valeria))
  history.carry_out(:build(:ice_mine, :valeria))
  history.carry_out(:move(:gertrude, :valeria, 20))
  pass_time(edit history, years: 1)
  tab = open_game(from: with_ice(history, :valeria, tonnes))
  tab.resize(375, 760)
  wait(250ms)
  tab
}

// Under the mine, the tag would be at the very edge of the canvas, which is 345 pixels high.
test "on a phone, the tag of a thin site near the lower edge is beside its name" {
  set_time_limit(120s)
  (tonnes, is_thin) = each((28_000, true), (28_001, false))
  tab = valeria_on_a_phone(tonnes)
  pixels = List.filled_by(20, across => tab.color_at(css("#globe"), 178.0 + F64(across), 321.0))
  expect pixels.any(pixel => pixel.r > pixel.b + 50) == is_thin
}
