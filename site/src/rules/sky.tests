import ./sites { Site }

test "the sun crosses the equator every 42 years, and turns back at 82°" {
  expect sun_latitude(each(34.0, 76.0, 118.0, 160.0)).is_near(0.0, 0.001)
  expect sun_latitude(13.0).is_near(82.0, 0.001)
  expect sun_latitude(55.0).is_near(-82.0, 0.001)
}

test "the landing site has sun for a generation, and then nearly forty years of night" {
  for year in 0..=32 { expect daylight(F64(year), 84) == :midnight_sun }
  for year in 33..=35 { expect daylight(F64(year), 84) == :day_and_night }
  for year in 36..=74 { expect daylight(F64(year), 84) == :polar_night }
}

test "at an equinox the sun rises in the east, and lights half of the equator" {
  sun = sun_at(34.0, 0.25)
  expect sun_height(sun, Vector.at(0.0, -90.0)) >= 999
  expect sun_height(sun, Vector.at(0.0, 90.0)) <= -999
  expect daily_light(34.0, Vector.at(0.0, 15.0)) == (4 * 100 + 2 * 51) / 12
}

test "the sun's height agrees with the astronomer's formula" (now: Quarter, site: Site, hour: u8) {
  (year, turn) = (in_years(now), F64(hour) / 256.0)
  (latitude, overhead) = (F64(site.band.latitude).to_radians(), sun_latitude(year).to_radians())
  hour_angle = F64(site.longitude).to_radians() + tau * turn
  sine = latitude.sin() * overhead.sin() + latitude.cos() * overhead.cos() * hour_angle.cos()
  expect F64(sun_height(sun_at(year, turn), site.zenith())).is_near(1000.0 * sine, 1.001)
}

test "the name of a site's season agrees with its sky" (now: Quarter, site: Site) {
  heights = suns_of_day(in_years(now)).map(sun => sun_height(sun, site.zenith()))
  match daylight(in_years(now), site.band.latitude) {
    :midnight_sun => expect heights.all(height => height >= 0)
    :polar_night => expect heights.all(height => height <= 0)
    // The nearest watch can be 15° from noon or midnight, which hides up to 35 thousandths.
    :day_and_night => expect heights.any(h => h > -35) and heights.any(h => h < 35)
  }
}
