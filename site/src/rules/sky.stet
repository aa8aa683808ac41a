// Where the sun is, and how much of its light a panel catches.
import math { tau }
import ./calendar { Quarter, in_years, last_quarter, orbit_years }
import ./vector { Vector }

// Uranus and its moons lie on their sides, so at midsummer the sun is overhead at this latitude.
const tropic_degrees = 82.0

// The colony lands this many years after the north's spring equinox.
const landing_years = 8.0

pub type Percent = Int where 0 <= it <= 100

// The sine of the sun's angle above a horizon, in thousandths. It's negative at night.
pub type Height = Int where -1000 <= it <= 1000

// The latitude at which the sun is overhead, in degrees.
pub fn sun_latitude(year: F64) -> F64 {
  orbit_angle = tau * (year + landing_years) / F64(orbit_years)
  (tropic_degrees.to_radians().sin() * orbit_angle.sin()).asin().to_degrees()
}

// The direction of the sun. `turn` counts the moon's days, and is whole at noon on longitude 0.
pub fn sun_at(year: F64, turn: F64) -> Vector { Vector.at(sun_latitude(year), -360.0 * turn) }

// The rules look at the sun this many times in a day.
pub const watches = 12

pub fn suns_of_day(year: F64) -> List<Vector> {
  List.filled_by(watches, watch => sun_at(year, F64(watch) / F64(watches)))
}

pub fn sun_height(sun: Vector, zenith: Vector) -> Height {
  (1000.0 * sun.dot(zenith)).to_int_clamped(-1000, 1000)
}

// A panel catches nothing until the sun is up, and all that it can once the sun is 30° high.
pub fn light(height: Height) -> Percent {
  claim if height <= 0 { result == 0 }
  claim (result == 100) == (height >= 500)

  (height / 5).clamp(0, 100)
}

// The light that a panel catches, averaged over a day.
pub fn daily_light(year: F64, zenith: Vector) -> Int {
  suns_of_day(year).sum(sun => light(sun_height(sun, zenith))) / watches
}

pub fn band_light(year: F64, latitude: Int) -> Int {
  daily_light(year, Vector.at(F64(latitude), 15.0))
}

pub table Daylight | title: Str {
  midnight_sun     | "Midnight sun"
  day_and_night    | "Day and night"
  polar_night      | "Polar night"
}

pub fn daylight(year: F64, latitude: Int) -> Daylight {
  overhead = sun_latitude(year)
  if (F64(latitude) + overhead).abs() > 90.0 { return :midnight_sun }
  if (F64(latitude) - overhead).abs() >= 90.0 { :polar_night } else { :day_and_night }
}

// When the polar night next begins or ends at this latitude, if it does before the game is over.
pub fn next_turn_of_night(now: Quarter, latitude: Int) -> Quarter? {
  is_night = daylight(in_years(now), latitude) == :polar_night
  for then in now..=last_quarter {
    if (daylight(in_years(then), latitude) == :polar_night) != is_night { return then }
  }

  none
}
