test "equipment loses a point a year, down to 30" {
  expect condition(8, 11) == 100
  expect condition(8, 12) == 99
  expect condition(8, 168) == 60
  expect condition(0, 672) == 30
}

test "a field's output follows the sun's height and its own condition" {
  expect field_output(0, 100) == 0
  expect field_output(250, 100) == 75
  expect field_output(900, 100) == 150
  expect field_output(250, 60) == 45
}

test "age makes homes hungrier, cables lossier and refits dearer" {
  expect home_draw(50, 100) == 100 and home_draw(50, 70) == 130
  cable = Cable { from: :adriana, to: :helena, new_since: 0 }
  expect cable.effective_km(0) == 826 and cable.effective_km(200) == 1239
  expect refit_cost(1200, 100) == 0 and refit_cost(1200, 75) == 300
}

expect is_badly_worn(75) and not is_badly_worn(76)
