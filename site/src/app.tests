import test_tabs { css, open_tab, wait }

test "the north is lit at the landing, and the south is dark" with test_tabs {
  tab = open_tab("/")
  tab.resize(1000, 700)
  wait(1s)
  expect tab.color_at(css("#globe"), 500.0, 100.0).r > 120
  expect tab.color_at(css("#globe"), 600.0, 620.0).r < 30
}
