// Helpers for the page tests.
import json
import test_tabs { BrowserTab, css, open_blank_tab }
import ./rules/colony { Colony }
import ./rules/history { History }
import ./rules/orders { Order }
import ./rules/sites { Site }

pub const save_key = "forty-years-of-daylight"

// A game in which these orders were given at the landing, and none since.
pub fn left_alone(years: Int, orders: [Order] = []) -> History {
  var history = History()
  for order in orders { history.carry_out(order) }
  for _ in 0..4 * years { history.pass_quarter() }
  history
}

pub fn open_game(from: History? = none) -> BrowserTab { open_in(open_blank_tab(), 1280, from) }

pub fn open_with_touch(width: Int, from: History? = none) -> BrowserTab {
  tab = open_blank_tab()
  tab.add_touch_screen()
  open_in(tab, width, from)
}

// Shading the moon is slow, so the tests run at few frames a second.
fn open_in(tab: BrowserTab, width: Int, from: History?) -> BrowserTab {
  tab.resize(width, 800)
  tab.set_frame_rate(4)
  if from is some(history) { tab.store(:local, save_key, json.encode(history)) }
  tab.visit("/")
  tab
}

pub fn saved_game(tab: BrowserTab) -> History? {
  json.try_decode<History>(try tab.stored(:local, save_key))
}

pub fn text_of(tab: BrowserTab, selector: Str) -> Text { tab.texts(css(selector)).join(" | ") }

// The newest is at the top.
pub fn last_toast(tab: BrowserTab) -> Text {
  (tab.texts(css(".toast")).first() else "").replace(" ×", "")
}

pub fn selected_site(tab: BrowserTab) -> Text { tab.name_of(css(".map [aria-pressed=true]")) }

pub fn skip_years(tab: BrowserTab, years: Int) {
  for _ in 0..years { tab.click("+1 year") }
}

pub fn rich_landing() -> History {
  json.decode<History>(json.encode(History()).replace(`"credits":6000`, `"credits":90000`))
}

// The game's save, edited so that a site has this much ice left.
pub fn save_with_ice(history: History, site: Site, tonnes: Int) -> Text {
  before = history.colony.ice.tonnes
  after: List<Int> = Site.all.map(it => if it == site { tonnes } else { before[Int(it)] })
  json.encode(history).replace(json.encode(before), json.encode(after))
}

pub fn with_ice(history: History, site: Site, tonnes: Int) -> History {
  json.decode<History>(save_with_ice(history, site, tonnes))
}

pub fn landing_with(tonnes: Int) -> History { with_ice(History(), :gertrude, tonnes) }

// Twenty people left for Katherine, which has no power, so many quarters after year 10 began. There
// are beds at Valeria and Imogen too, and a cable to Imogen.
pub fn convoy_game(quarters: Int = 0) -> History {
  var history = left_alone(10)
  for site in [Site.katherine, :valeria, :imogen] { history.carry_out(:build(:habitat, site)) }
  history.carry_out(:lay_cable(:gertrude, :imogen))
  history.carry_out(:move(:gertrude, :katherine, 20))
  for _ in 0..quarters { history.pass_quarter() }
  history
}

// The order that diverts the soonest convoy that's bound for one site to another.
pub fn diversion(colony: Colony, bound_for: Site, to: Site) -> Order {
  convoy = colony.roll.convoys().first_where(it => it.journey.to == bound_for)
    else panic("no convoy is bound there")
  :divert(convoy.journey, to)
}
