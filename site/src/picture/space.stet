// Draws what's behind the moon: the stars, Uranus, and a glow on the side where the sun is.
import browser
import math { pi }
import random
import ../rules/vector { Vector }
import ./lens { Lens }
import ./pen { Pen, circle, glow }

// A star's position is in fractions of the picture.
data Star { x: F64, y: F64, brightness: F64 }

const stars = scatter_stars()

fn scatter_stars() -> List<Star> {
  var dice = random.new(84)
  List.filled_by(220, _ => Star {
    x: dice.float(),
    y: dice.float(),
    brightness: dice.float().powi(3),
  })
}

pub fn draw_space(pen: Pen, lens: Lens, sun: Vector) {
  pen.fill_style = "#d6e4ff"
  for star in stars {
    pen.global_alpha = 0.2 + 0.7 * star.brightness
    size = 1.0 + 0.8 * star.brightness
    pen.fill_rect(star.x * lens.width, star.y * lens.height, size, size)
  }

  pen.global_alpha = 1
  draw_uranus(pen, lens.width - 0.26 * lens.radius, 0.32 * lens.radius, 0.14 * lens.radius)
  sunward = lens.project(sun.times(0.55))
  glow(pen, sunward.x, sunward.y, 1.25 * lens.radius, "255 226 170", 0.3)
}

fn draw_uranus(pen: Pen, x: F64, y: F64, radius: F64) {
  draw_half_rings(pen, x, y, radius, pi / 2.0)
  clouds = pen.create_radial_gradient(
    x - 0.4 * radius,
    y - 0.4 * radius,
    0,
    x - 0.2 * radius,
    y - 0.2 * radius,
    1.3 * radius,
  )
  clouds.add_color_stop(0, "#c4f1f0")
  clouds.add_color_stop(0.55, "#62b3c0")
  clouds.add_color_stop(1, "#0b2233")
  pen.fill_style = clouds
  circle(pen, x, y, radius)
  pen.fill()
  draw_half_rings(pen, x, y, radius, -pi / 2.0)
}

fn draw_half_rings(pen: Pen, x: F64, y: F64, radius: F64, from: F64) {
  pen.line_width = 1
  for (reach, strength) in [(1.62, 0.14), (1.74, 0.2), (1.95, 0.45)] {
    pen.stroke_style = "rgb(190 225 235 / {strength})"
    pen.begin_path()
    pen.ellipse(x, y, 0.24 * reach * radius, reach * radius, 0.3, from, from + pi)
    pen.stroke()
  }
}
