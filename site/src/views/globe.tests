import test_tabs { BrowserTab, TestColor, css, wait }
import ../playing { open_game, selected_site }

with test_tabs

// A point on the canvas, given in the moon's radii from its center, with y upward.
fn spot(tab: BrowserTab, x: F64, y: F64) -> (F64, F64) {
  box = tab.bounding_box(css("#globe"))
  radius = 0.44 * min(box.width, box.height)
  (box.width / 2.0 + x * radius, box.height / 2.0 - y * radius)
}

fn color(tab: BrowserTab, x: F64, y: F64) -> TestColor {
  (across, down) = spot(tab, x, y)
  tab.color_at(css("#globe"), across, down)
}

test "the north is lit at the landing, and the south is dark" {
  tab = open_game()
  wait(1s)
  expect color(tab, -0.3, 0.9).r > 120
  expect color(tab, 0.3, -0.9).r < 30
}

fn point(tab: BrowserTab, x: F64, y: F64) {
  (across, down) = spot(tab, x, y)
  tab.point_at(css("#globe"), across, down)
}

fn click(tab: BrowserTab, x: F64, y: F64) {
  point(tab, x, y)
  tab.pointer_down()
  tab.pointer_up()
}

// Adriana is on the equator, with Helena 60° to its east and Nerissa 60° to its west.
fn face_adriana() -> BrowserTab {
  tab = open_game()
  tab.click("Adriana")
  wait(2s)
  tab
}

test "a click picks the site under it, and a click on bare ground picks nothing" {
  tab = face_adriana()
  click(tab, 0.866, 0.0)
  expect selected_site(tab) == "Helena"
  click(tab, 0.4, 0.0)
  expect selected_site(tab) == "Helena"

  // Octavia is right behind Adriana.
  click(tab, 0.0, 0.0)
  expect selected_site(tab) == "Adriana"
}

test "a drag turns the globe, and picks nothing" {
  tab = face_adriana()
  point(tab, -0.181, 0.0)
  tab.pointer_down()
  point(tab, 0.866, 0.0)
  tab.pointer_up()
  click(tab, 0.0, 0.0)
  expect selected_site(tab) == "Nerissa"
}

test "a touch that's interrupted picks nothing, and lets the globe turn with time" {
  tab = face_adriana()
  (across, down) = spot(tab, 0.866, 0.0)
  tab.finger_down(css("#globe"), across, down)
  tab.cancel_touch()
  expect selected_site(tab) == "Adriana"
  tab.click("Play")
  wait(4s)
  click(tab, 0.0, 0.0)
  expect selected_site(tab) == "Nerissa"
}

test "pointing at a year shows its light, and the fields that it dims" {
  tab = face_adriana()
  tab.click("Build solar field")
  petal = 19.0 / 220.0
  wait(250ms)
  expect color(tab, 0.2, 0.65).r > 100 and color(tab, -0.35, -0.85).r < 30
  expect color(tab, 0.0, petal).r == 255

  // A third of the way along is midwinter in the north.
  tab.point_at(css("#record"), 330.0, 30.0)
  wait(250ms)
  expect color(tab, 0.2, 0.65).r < 30 and color(tab, -0.35, -0.85).r > 100
  expect color(tab, 0.0, petal).g < 140
  tab.hover("Play")
  wait(250ms)
  expect color(tab, 0.0, petal).g > 200
}
