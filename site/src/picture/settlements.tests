test "wherever a site is in the picture, both of its tags are whole, and neither hides the other" {
  (across, bottom) = (each(25.0, 100.0, 250.0, 400.0, 475.0), each(25.0, 46.0, 78.0, 79.0, 400.0))
  edges = Edges { left: -across, right: 500.0 - across, bottom }
  name = edges.fit(Tag { x: 0.0, y: 38.0, width: 110.0 })
  stage = edges.fit_clear_of(name, Tag { x: 0.0, y: 70.0, width: 76.0 })
  for tag in [name, stage] {
    expect edges.left <= tag.x - tag.width / 2.0 and tag.x + tag.width / 2.0 <= edges.right
    expect tag.y + 8.5 <= bottom
  }

  expect stage.y - name.y >= 17.0 or (stage.x - name.x).abs() >= (110.0 + 76.0) / 2.0
}

test "a tag that has room stays where it is" {
  edges = Edges { left: -55.0, right: 55.0, bottom: 78.5 }
  (name, stage) = (Tag { x: 0.0, y: 38.0, width: 110.0 }, Tag { x: 0.0, y: 70.0, width: 76.0 })
  expect edges.fit(name) == name and edges.fit_clear_of(name, stage) == stage
}
