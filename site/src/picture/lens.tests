test "north is up and east is right" {
  lens = Lens(Viewpoint { latitude: 0.0, longitude: 20.0 }, 800.0, 500.0)
  north = lens.project(Vector.at(30.0, 20.0))
  east = lens.project(Vector.at(0.0, 50.0))
  expect north.x.is_near(400.0, 0.01) and north.y.is_near(250.0 - 110.0, 0.01)
  expect east.x.is_near(400.0 + 110.0, 0.01) and east.y.is_near(250.0, 0.01)
  expect lens.project(Vector.at(0.0, 200.0)).depth < 0.0
}
