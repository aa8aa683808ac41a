// The page on a narrow screen, by touch and by mouse.
import json
import test_tabs { BoundingBox, BrowserTab, css, wait }
import ./playing {
  click_each, on_map, open_game, open_with_touch, selected_site, store_save, text_of,
}
import ./rules/games { left_alone, pass_time, rich_landing }
import ./rules/history { History }
import ./rules/sites { Site }
import ./rules/steward { played_for }

with test_tabs

// Scrolls the page until the top of the target is this far down the screen, or as near as it goes.
fn scroll_to(tab: BrowserTab, target: Str, y: F64) {
  tab.scroll_by(css(".map"), 0.0, tab.bounding_box(target).y - y)
  wait(1s)
}

// This is a point on the screen, whatever has come to be there.
fn tap_at(tab: BrowserTab, x: F64, y: F64) {
  tab.finger_down(css("html"), x, y - tab.bounding_box(css("html")).y)
  tab.finger_up()
  wait(1s)
}

test "tapping the same spot again buys the same thing" {
  set_time_limit(120s)
  (button, taps, bought) = each(
    ("Build solar field", 3, "¢29,769 | 6 solar fields | 3 ice mines | 3 habitats"),
    ("Build ice mine", 4, "¢26,169 | 3 solar fields | 7 ice mines | 3 habitats"),
  )
  tab = open_with_touch(390, from: left_alone(20))
  scroll_to(tab, "Build ice mine", 750.0)
  expect tab.bounding_box(css(".advice:last-child")).y > 0.0
  box = tab.bounding_box(button)
  for _ in 0..taps {
    tap_at(tab, box.x + box.width / 2.0, box.y + box.height / 2.0)
  }

  expect text_of(tab, "#credits, .site li b") == bought
}

fn with_cold_outposts() -> History {
  var history = left_alone(25)
  for site in [Site.ursula, :imogen, :marina, :lucetta] {
    history.carry_out(:build(:habitat, site))
    history.carry_out(:move(:gertrude, site, 2))
  }

  history
}

// Nothing is built at Viola in any of these games, so its panel is the same size in each.
test "no change in the advice moves any of the panel's buttons, however far the page is scrolled" {
  set_time_limit(120s)
  all_at_work = left_alone(1, orders: [:build(:ice_mine, :gertrude), :build(:ice_mine, :gertrude)])
  var with_a_field = left_alone(20)
  with_a_field.carry_out(:build(:solar_field, :gertrude))

  // The field comes first after each scroll. It clears one piece of advice, and the browser may try
  // to follow the next as it moves up.
  games = [
    with_a_field,
    with_cold_outposts(),
    all_at_work,
    History(),
    left_alone(60),
    left_alone(20),
  ]
  saves = games.map(game => json.encode(game))
  tab = open_with_touch(each(320, 390, 768, 1280), from: left_alone(20))
  tab.click("Viola")
  for top in [2000.0, 200.0, 0.0, -40.0, -100.0, -160.0, -300.0, -2000.0] {
    scroll_to(tab, css(".notes"), top)
    buttons = tab.bounding_boxes(css("[role=tab], [role=tabpanel] button"))
    for save in saves {
      advice = text_of(tab, ".advice")
      store_save(tab, save)
      wait(250ms)
      expect text_of(tab, ".advice") != advice
      expect tab.bounding_boxes(css("[role=tab], [role=tabpanel] button")) == buttons
    }
  }
}

test "advice that doesn't fit its box can be scrolled to, and tapped" {
  tab = open_with_touch(320, from: with_cold_outposts())
  (notes, last) = (css(".notes"), css(".advice:last-child"))
  expect not tab.bounding_box(last).overlaps(tab.bounding_box(notes))
  tab.click("Viola")
  tab.scroll_by(notes, 0.0, 2000.0)
  wait(1s)
  expect tab.bounding_box(last).overlaps(tab.bounding_box(notes))
  tab.tap(last)
  expect selected_site(tab) == "Gertrude"
}

fn is_within(inner: BoundingBox, outer: BoundingBox) -> Bool {
  outer.x <= inner.x
    and inner.x + inner.width <= outer.x + outer.width
    and outer.y <= inner.y
    and inner.y + inner.height <= outer.y + outer.height
}

// The look makes a button 44 pixels high on a touch screen, or 38 in a group that's 44 high.
fn expect_whole_bar_and_legend(tab: BrowserTab) {
  buttons = tab.bounding_boxes(css("main > header button"))
  bar = tab.bounding_box(css("main > header"))
  expect buttons.size == 7 and buttons.all(it => is_within(it, bar))
  expect buttons.all(it => it.width >= 38.0 and it.height >= 38.0)
  names = tab.bounding_boxes(css("section > header li"))
  heading = tab.bounding_box(css("section > header"))
  expect names.size == 5 and names.all(it => is_within(it, heading))
}

test "a small phone shows all of the top bar and the legend, with nothing to scroll sideways" {
  set_time_limit(120s)
  tab = open_with_touch(each(320, 360, 375))
  expect not tab.overflows_horizontally(css("html"))
  expect_whole_bar_and_legend(tab)
  tab.tap("Help")
  expect tab.is_visible("Follow the light")
}

test "every tab fits a phone" {
  tab = open_game()
  tab.resize(360, 740)
  for name in ["Colony", "People", "Chronicle"] {
    expect not tab.overflows_horizontally(css("html"))
    tab.click(css("[role=tab]", text: name))
  }

  expect not tab.overflows_horizontally(css("html"))
}

test "a large colony's cables and table fit a phone, with nothing to scroll sideways" {
  set_time_limit(120s)
  tab = open_game(from: played_for(167))
  tab.resize(320, 740)
  expect tab.count(css("#cables")) == 1 and not tab.overflows_horizontally(css(".site"))
  tab.click("Colony")
  (table, panel) = (tab.bounding_box(css("table")), tab.bounding_box(css("[role=tabpanel]")))
  expect tab.has_text(css("table"), "Calphurnia") and table.width <= panel.width
  expect not tab.overflows_horizontally(css("html"))
}

test "a large convoy and the form that diverts it fit a phone" {
  var history = rich_landing()
  for _ in 0..2 { history.carry_out(:build(:habitat, :gertrude)) }
  for _ in 0..7 { history.carry_out(:build(:solar_field, :gertrude)) }
  pass_time(edit history, years: 28)
  for _ in 0..5 {
    for site in [Site.calphurnia, :beatrice] { history.carry_out(:build(:habitat, site)) }
  }

  history.carry_out(:move(:gertrude, :calphurnia, 190))
  tab = open_game(from: history)
  tab.resize(320, 740)
  click_each(tab, ["Colony", "Divert…", on_map("Beatrice")])
  expect text_of(tab, "#plan .primary") == "Divert for ¢25,840"
  expect not tab.overflows_horizontally(css("html, #convoys, #plan, #plan .pair"))
}

// These are the page, each box in it that can scroll or is cut off, and the forms in those.
const boxes = "html, header, aside, dialog, .notes, .topics, .site, #plan, .data-table, .toast"

fn expect_a_fit_at_each_width(tab: BrowserTab) {
  for width in [320, 340, 360, 375, 400, 600, 700, 999, 1000, 1100] {
    tab.resize(width, 800)
    expect not tab.overflows_horizontally(css(boxes))
    expect_whole_bar_and_legend(tab)
  }

  tab.resize(320, 800)
}

test "no screen scrolls sideways or cuts off the top bar or the legend, from 320 pixels up" {
  set_time_limit(240s)
  var history = if each(false, true) { played_for(150) } else { left_alone(15) }
  from = Site.all.max_by(site => history.colony.roll.residents(site)) else panic("no sites")
  for site in [Site.valeria, :calphurnia] { history.carry_out(:build(:habitat, site)) }
  history.carry_out(:move(from, :calphurnia, 30))
  tab = open_with_touch(320, from: history)
  (here, there) = (on_map(from.title), on_map("Valeria"))
  for target in [
    here, "Lay cable…", there, "Cancel", "Move people…", there, "Colony",
    css("#convoys li:first-child button"), there, "Chronicle", "Help", "Back to the colony",
    "People",
  ] {
    tab.tap(target)
    expect_a_fit_at_each_width(tab)
  }

  tab.type("Find a colonist", "To Calphurnia")
  tab.tap("New colony")
  expect_a_fit_at_each_width(tab)
}
