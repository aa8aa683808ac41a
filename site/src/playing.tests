// Helpers for the page tests.
import json
import test_tabs { BrowserTab, css, open_blank_tab }
import ./rules/history { History }

pub const save_key = "forty-years-of-daylight"

pub fn open_game(from: History? = none) -> BrowserTab { open_in(open_blank_tab(), 1280, from) }

pub fn open_with_touch(width: Int, from: History? = none) -> BrowserTab {
  tab = open_blank_tab()
  tab.add_touch_screen()
  open_in(tab, width, from)
}

// Shading the moon is slow, so the tests run at few frames a second.
fn open_in(tab: BrowserTab, width: Int, from: History?) -> BrowserTab {
  tab.resize(width, 800)
  tab.set_frame_rate(4)
  if from is some(history) { tab.store(:local, save_key, json.encode(history)) }
  tab.visit("/")
  tab
}

pub fn saved_game(tab: BrowserTab) -> History? {
  json.try_decode<History>(try tab.stored(:local, save_key))
}

pub fn text_of(tab: BrowserTab, selector: Str) -> Text { tab.texts(css(selector)).join(" | ") }

// The newest is at the top.
pub fn last_toast(tab: BrowserTab) -> Text {
  (tab.texts(css(".toast")).first() else "").replace(" ×", "")
}

pub fn selected_site(tab: BrowserTab) -> Text { tab.name_of(css(".map [aria-pressed=true]")) }

pub fn skip_years(tab: BrowserTab, years: Int) {
  for _ in 0..years { tab.click("+1 year") }
}
