// Lights the terrain, a pixel at a time. This module runs as Wasm, where the terrain stays.
import ../rules/vector { Vector }
import ./lens { Lens }
import ./terrain { Terrain }

export fn new_terrain() -> Terrain { Terrain() }

// A square of RGBA pixels that holds the moon's disc, and is clear in its corners.
export fn shade(size: Size, ground: Terrain, lens: Lens, sun: Vector) -> List<u8> {
  var pixels = List.filled(4 * size * size, u8(0))
  (right, up, toward) = (lens.right, lens.up, lens.toward)
  step = 2.0 / F64(size)
  for row in 0..size {
    v = 1.0 - (F64(row) + 0.5) * step
    for column in 0..size {
      u = (F64(column) + 0.5) * step - 1.0
      inside = 1.0 - u * u - v * v
      if inside <= 0.0 { continue }

      w = inside.sqrt()
      place = right.times(u).plus(up.times(v)).plus(toward.times(w))
      here = ground.at(place)
      day = here.brightness * sunlight(place.dot(sun), here.slope.dot(sun))

      // A faint blue glow from Uranus keeps the night side readable.
      night = here.brightness * (0.85 + 0.3 * w + 1.2 * here.slope.dot(up))
      at = 4 * (row * size + column)
      pixels[at] = byte(186.0 * day + 13.0 * night)
      pixels[at + 1] = byte(160.0 * day + 22.0 * night)
      pixels[at + 2] = byte(122.0 * day + 40.0 * night)
      pixels[at + 3] = byte(inside * 128.0 / step)
    }
  }

  pixels
}

// Whichever way the ground leans, it's dark once the sun is below the horizon, as a panel is.
fn sunlight(height: F64, lean: F64) -> F64 {
  facing = height + lean
  if height <= 0.0 or facing <= 0.0 { return 0.0 }
  min(height * 40.0, 1.0) * (1.0 + 0.6 * lean) * 1.3 * facing / (facing + 0.4)
}

fn byte(level: F64) -> u8 { u8(level.to_int_clamped(0, 255)) }
