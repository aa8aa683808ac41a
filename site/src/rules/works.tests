test "a site's refit renews what's worn there, and the cables that end there" {
  var works = Works {
    buildings: [
      Building { kind: :solar_field, site: :helena, new_since: 0 },
      Building { kind: :habitat, site: :helena, new_since: 38 },
      Building { kind: :ice_mine, site: :iras, new_since: 20 },
    ],
    cables: [Cable { from: :adriana, to: :helena, new_since: 0 }],
  }

  expect works.refit_price(:only(:helena), 40) == 120 + 165
  expect works.refit_price(:everywhere, 40) == 120 + 165 + 90
  works.refit(:only(:helena), 40)
  expect works.buildings.map(building => building.new_since) == [40, 38, 20]
  expect works.refit_price(:everywhere, 40) == 90
}
