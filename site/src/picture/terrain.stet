// Invents the moon's craters and canyons. They're kept on the six faces of a cube around the moon,
// so that finding the ground in some direction takes no trigonometry.
import random
import ../rules/vector { Vector }

const face_size = 400
const half_face = F64(face_size) / 2.0
const cell_count = 6 * face_size * face_size

// Each cell has four numbers in a row: its brightness, and then the x, y and z of its slope, which
// is how its surface leans away from the upright.
pub unique type Terrain { cells: List<i8> }

pub data Ground { brightness: F64, slope: Vector }

pub fn Terrain.at(self, place: Vector) -> Ground {
  cell = cell_at(place.x, place.y, place.z)
  slope = Vector { x: @number(cell + 1), y: @number(cell + 2), z: @number(cell + 3) }
  Ground { brightness: 1.0 + @number(cell), slope }
}

// Where the numbers for the ground in this direction begin.
fn cell_at(x: F64, y: F64, z: F64) -> Int {
  (ax, ay, az) = (x.abs(), y.abs(), z.abs())
  if ax >= ay and ax >= az {
    return cell_on(if x > 0.0 { 0 } else { 1 }, y / ax, z / ax)
  }

  if ay >= az {
    return cell_on(if y > 0.0 { 2 } else { 3 }, x / ay, z / ay)
  }

  cell_on(if z > 0.0 { 4 } else { 5 }, x / az, y / az)
}

fn cell_on(face: Int, u: F64, v: F64) -> Int {
  4 * ((face * face_size + line_at(v)) * face_size + line_at(u))
}

// A face's coordinates run from -1 to 1.
fn line_at(coordinate: F64) -> Int {
  ((coordinate + 1.0) * half_face).to_int_clamped(0, face_size - 1)
}

fn coordinate_of(line: Int) -> F64 { (F64(line) + 0.5) / half_face - 1.0 }

fn from_face(face: Int, u: F64, v: F64) -> Vector {
  side = if face % 2 == 0 { 1.0 } else { -1.0 }
  match face / 2 {
    0 => Vector { x: side, y: u, z: v }
    1 => Vector { x: u, y: side, z: v }
    else => Vector { x: u, y: v, z: side }
  }
}

// `radius` is in the moon's radii, and `frost` is how much it brightens the ground.
data Crater { center: Vector, radius: F64, steepness: F64, frost: F64 }

// A crater's marks reach this many of its radii from its center.
const reach = 1.7

pub fn Terrain.new() -> Terrain {
  var terrain = Terrain { cells: List.filled(4 * cell_count, i8(0)) }
  var dice = random.new(1787)
  for _ in 0..70 {
    center = anywhere(dice.float(), dice.float())
    terrain.dig(Crater {
      center,
      radius: 0.08 + 0.16 * dice.float(),
      steepness: 0.03,
      frost: 0.2 * dice.float() - 0.11,
    })
  }

  for _ in 0..2600 {
    center = anywhere(dice.float(), dice.float())
    radius = 0.008 / (0.004 + dice.float()).pow(0.52)
    freshness = dice.float().powi(3)
    terrain.dig(Crater {
      center,
      radius,
      steepness: 0.14 + 0.3 * freshness,
      frost: 0.22 * freshness.powi(3),
    })
  }

  for _ in 0..7 {
    // A canyon is a wandering line of overlapping pits.
    var here = anywhere(dice.float(), dice.float())
    heading = anywhere(dice.float(), dice.float())
    for step in 0..160 {
      here = here.plus(heading.plus(anywhere(dice.float(), dice.float())).times(0.005)).unit()
      taper = F64(min(min(step, 160 - step), 30)) / 30.0
      terrain.dig(Crater {
        center: here,
        radius: 0.008 + 0.012 * taper,
        steepness: 0.07,
        frost: 0.008,
      })
    }
  }

  terrain
}

// Turns two numbers from 0 to 1 into a direction, so that all directions are equally likely.
fn anywhere(a: F64, b: F64) -> Vector { Vector.at((2.0 * a - 1.0).asin().to_degrees(), 360.0 * b) }

fn Terrain.dig(edit self, crater: Crater) {
  for face in 0..6 {
    middle = from_face(face, 0.0, 0.0)
    nearness = crater.center.dot(middle)
    if nearness < 0.57 - reach * crater.radius { continue }
    u = crater.center.dot(from_face(face, 1.0, 0.0)) / nearness - 1.0
    v = crater.center.dot(from_face(face, 0.0, 1.0)) / nearness - 1.0

    // The cube stretches the ground toward its corners, by up to the square root of 3.
    span = 1.75 * reach * crater.radius / nearness
    for row in line_at(v - span)..=line_at(v + span) {
      for column in line_at(u - span)..=line_at(u + span) {
        place = from_face(face, coordinate_of(column), coordinate_of(row)).unit()
        @mark(4 * ((face * face_size + row) * face_size + column), place, crater)
      }
    }
  }
}

fn Terrain.mark(edit self, cell: Int, place: Vector, crater: Crater) {
  outward = place.plus(crater.center.times(-1.0)).times(1.0 / crater.radius)
  squared = outward.dot(outward)
  if squared >= reach * reach { return }

  // The bowl leans inward, more steeply near the rim, and the apron outside leans away.
  away = squared.sqrt()
  apron = min((reach - away) / (reach - 1.0), 1.0)
  inside = ((1.0 - away) * (1.5 + 70.0 * crater.radius)).clamp(0.0, 1.0)
  lean = crater.steepness * (0.5 * apron * apron * apron * (1.0 - inside) - 1.6 * squared * inside)
  @add(cell, crater.frost * apron * apron * (3.0 - 2.0 * apron) - 0.12 * crater.steepness * inside)
  @add(cell + 1, lean * outward.x)
  @add(cell + 2, lean * outward.y)
  @add(cell + 3, lean * outward.z)
}

// The numbers are kept as bytes, in hundredths, so that a frame's worth fits in the processor's
// cache.
fn Terrain.number(self, at: Int) -> F64 { F64(@cells[at]) * 0.01 }

fn Terrain.add(edit self, at: Int, amount: F64) {
  @cells[at] = i8((F64(@cells[at]) + 100.0 * amount).round().to_int_clamped(-127, 127))
}
