import test_tabs { css }
import ../playing { open_game, text_of }
import ../rules/games { landing_with, left_alone, with_ice }

test "the map tells dark fields from working ones, and cold homes from warm" with test_tabs {
  tab = open_game(from: left_alone(1, orders: [
    :build(:solar_field, :calphurnia), :build(:habitat, :ursula), :move(:gertrude, :ursula, 5),
  ]))
  expect tab.count(css(".map .built")) == 3 and tab.count(css(".map .settled")) == 2
  expect tab.name_of(css(".map .making")) == "Gertrude"
  expect tab.name_of(css(".map .cold")) == "Ursula"
}

test "the map has each site's ice to one scale, and marks the scarce ones by a sign"
    with test_tabs {
  tab = open_game(from: with_ice(landing_with(40_000), :viola, 0))
  for (name, percent, sign, words) in [
    ("Gertrude", 25.0, "!", "40,000 tonnes of ice, thin"),
    ("Viola", 0.0, "×", "0 tonnes of ice, worked out"),
    ("Adriana", 55.0, "", "88,000 tonnes of ice"),
    ("Calphurnia", 100.0, "", "160,000 tonnes of ice"),
  ] {
    button = ".map [aria-label={name}]"
    (bar, gauge) =
      (tab.bounding_box(css("{button} .ice")), tab.bounding_box(css("{button} .gauge")))
    expect (100.0 * bar.width / gauge.width).round() == percent
    expect text_of(tab, "{button} b") == sign
    expect tab.attribute(name, "data-tip") == some("{name}: {words}")
  }
}
