// Helpers for the page tests.
import test_tabs { BrowserTab, css, open_blank_tab }

// Shading the moon is slow, so the tests run at few frames a second.
pub fn open_game() -> BrowserTab {
  tab = open_blank_tab()
  tab.resize(1280, 800)
  tab.set_frame_rate(4)
  tab.visit("/")
  tab
}

pub fn text_of(tab: BrowserTab, selector: Str) -> Text { tab.texts(css(selector)).join(" | ") }

pub fn selected_site(tab: BrowserTab) -> Text { tab.name_of(css(".map [aria-pressed=true]")) }

pub fn skip_years(tab: BrowserTab, years: Int) {
  for _ in 0..years { tab.click("+1 year") }
}
