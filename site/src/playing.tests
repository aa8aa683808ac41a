// Helpers for the tests that open the page. The games that they open are in rules/games.tests.
import json
import test_tabs { BrowserTab, css, open_blank_tab }
import ./rules/history { History }

pub const save_key = "forty-years-of-daylight"

pub fn open_game(from: History? = none) -> BrowserTab { open_in(open_blank_tab(), 1280, from) }

pub fn open_with_touch(width: Int, from: History? = none) -> BrowserTab {
  tab = open_blank_tab()
  tab.add_touch_screen()
  open_in(tab, width, from)
}

// Shading the moon is slow, so the tests run at few frames a second.
fn open_in(tab: BrowserTab, width: Int, from: History?) -> BrowserTab {
  tab.resize(width, 800)
  tab.set_frame_rate(4)
  if from is some(history) { store_save(tab, json.encode(history)) }
  tab.visit("/")
  tab
}

// An open page takes this for another tab's change.
pub fn store_save(tab: BrowserTab, text: Str) { tab.store(:local, save_key, text) }

pub fn reload_from(tab: BrowserTab, save: Str) {
  store_save(tab, save)
  tab.reload()
}

pub fn saved_text(tab: BrowserTab) -> Text {
  tab.stored(:local, save_key) else panic("nothing was saved")
}

pub fn saved_game(tab: BrowserTab) -> History { json.decode<History>(saved_text(tab)) }

pub fn click_each(tab: BrowserTab, targets: [Str]) {
  for target in targets { tab.click(target) }
}

// A site's name alone will do as a target, unless the Colony tab's table has it too.
pub fn on_map(site: Str) -> Text { css(".map [aria-label={site}]") }

pub fn has_speed(tab: BrowserTab, speed: Str) -> Bool {
  tab.attribute(speed, "aria-pressed") == some("true")
}

pub fn is_paused(tab: BrowserTab) -> Bool { has_speed(tab, "Pause") }

pub fn text_of(tab: BrowserTab, selector: Str) -> Text { tab.texts(css(selector)).join(" | ") }

// The newest is at the top.
pub fn last_toast(tab: BrowserTab) -> Text {
  (tab.texts(css(".toast")).first() else "").replace(" ×", "")
}

pub fn selected_site(tab: BrowserTab) -> Text { tab.name_of(css(".map [aria-pressed=true]")) }

pub fn skip_years(tab: BrowserTab, years: Int) {
  for _ in 0..years { tab.click("+1 year") }
}
