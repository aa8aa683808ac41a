import test_tabs { BrowserTab, TestColor, css, wait }
import ../playing { open_game }

with test_tabs

// A point on the canvas, given in the moon's radii from its center, with y upward.
fn spot(tab: BrowserTab, x: F64, y: F64) -> (F64, F64) {
  box = tab.bounding_box(css("#globe"))
  radius = 0.44 * min(box.width, box.height)
  (box.width / 2.0 + x * radius, box.height / 2.0 - y * radius)
}

fn color(tab: BrowserTab, x: F64, y: F64) -> TestColor {
  (across, down) = spot(tab, x, y)
  tab.color_at(css("#globe"), across, down)
}

test "the north is lit at the landing, and the south is dark" {
  tab = open_game()
  wait(1s)
  expect color(tab, -0.3, 0.9).r > 120
  expect color(tab, 0.3, -0.9).r < 30
}
