fn at(amounts: [(Site, Size)]) -> BySite {
  Site.all.map(site => amounts.sum(((place, kilowatts)) => if place == site {
    kilowatts
  } else {
    0
  }))
}

// Each of these cables delivers 75.3%, and the two together deliver 50.5%.
fn chain() -> Wiring {
  Wiring(
    [
      Cable { from: :adriana, to: :helena, new_since: 0 },
      Cable { from: :helena, to: :iras, new_since: 0 },
    ],
    0,
  )
}

test "homes two cables away come before the mine beside the field" {
  flow = chain().share_out(at([(:adriana, 250)]), at([(:iras, 101)]), at([(:adriana, 80)]))
  expect flow.homes_short == at([])
  expect flow.mines_short == at([(:adriana, 30)])
  expect flow.spare == at([])
}

test "homes that no cable reaches get nothing, and don't hold back a mine" {
  flow = chain().share_out(at([(:adriana, 250)]), at([(:celia, 100)]), at([(:adriana, 80)]))
  expect flow.homes_short == at([(:celia, 100)])
  expect flow.mines_short == at([])
  expect flow.spare == at([(:adriana, 170)])
}

test "the nearest homes are served first" {
  flow =
    chain().share_out(at([(:iras, 150)]), at([(:adriana, 50), (:iras, 50), (:helena, 90)]), at([]))
  expect flow.homes_short == at([(:adriana, 50), (:helena, 15)])
}

test "homes draw on the nearest field first" {
  flow = chain().share_out(at([(:adriana, 500), (:helena, 500)]), at([(:iras, 75)]), at([]))
  expect flow.transfers == [Transfer { from: :helena, to: :iras, sent: 100 }]
}
