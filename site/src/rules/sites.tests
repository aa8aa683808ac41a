expect Site.all.size == site_count

// A degree is 789 km × π / 180, or 13.77 km.
expect distance(:gertrude, :calphurnia) == 2313
expect distance(:adriana, :helena) == 826
expect distance(:iras, :octavia) == 826
expect distance(:adriana, :octavia) == 2479

test "a distance is the same both ways, and no two sites crowd each other" {
  (a, b) = (each(Site.all), each(Site.all))
  expect distance(a, b) == distance(b, a)
  expect if a == b { distance(a, b) == 0 } else { distance(a, b) > 300 }
}
