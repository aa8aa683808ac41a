import test_tabs { css }
import ../playing { left_alone, open_game }

test "the map tells dark fields from working ones, and cold homes from warm" with test_tabs {
  tab = open_game(from: left_alone(1, orders: [
    :build(:solar_field, :calphurnia), :build(:habitat, :ursula), :move(:gertrude, :ursula, 5),
  ]))
  expect tab.count(css(".map .built")) == 3 and tab.count(css(".map .settled")) == 2
  expect tab.name_of(css(".map .making")) == "Gertrude"
  expect tab.name_of(css(".map .cold")) == "Ursula"
}
