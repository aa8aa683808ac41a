// Draws the lines on the moon: its parallels, its cables and the tracks of convoys.
import browser
import ../rules/sites { Band, Site }
import ../rules/vector { Vector }
import ./lens { Lens }
import ./pen { Pen, circle, glow, label }
import ./scene { Scene }

// Begins a path with the visible parts of a curve, whose parameter runs from 0 to 1.
fn trace_curve(pen: Pen, lens: Lens, curve: fn(F64) -> Vector) {
  pen.begin_path()
  var was_visible = false
  for step in 0..=64 {
    point = lens.project(curve(F64(step) / 64.0))
    if was_visible and point.depth > 0.0 {
      pen.line_to(point.x, point.y)
    } else {
      pen.move_to(point.x, point.y)
    }

    was_visible = point.depth > 0.0
  }
}

fn trace_route(pen: Pen, lens: Lens, from: Vector, to: Site) {
  trace_curve(pen, lens, part => from.along(to.zenith(), part))
}

fn stroke(pen: Pen, color: Str, width: F64, dashes: [F64] = [], offset: F64 = 0.0) {
  pen.save()
  pen.stroke_style = color
  pen.line_width = width
  pen.line_cap = :round
  pen.set_line_dash(dashes)
  pen.line_dash_offset = offset
  pen.stroke()
  pen.restore()
}

pub fn draw_parallels(pen: Pen, lens: Lens) {
  for band in Band.all {
    trace_curve(pen, lens, part => Vector.at(F64(band.latitude), 360.0 * part))
    stroke(pen, "rgb(200 220 255 / {if band == :equator { 0.3 } else { 0.13 }})", 1.0)
  }
}

// Sparks run along a cable in the direction that its power does.
pub fn draw_cables(pen: Pen, scene: Scene) {
  var carried = Map<(Site, Site), Int>()
  for transfer in scene.survey.flow(scene.sun).transfers {
    for hop in scene.survey.wiring.network.hops(transfer.from, transfer.to) {
      carried.get_or_insert(hop, 0) += transfer.sent
    }
  }

  for cable in scene.cables {
    forward =
      (carried.get((cable.from, cable.to)) else 0) - (carried.get((cable.to, cable.from)) else 0)
    trace_route(pen, scene.lens, cable.from.zenith(), cable.to)
    if forward == 0 {
      stroke(pen, "#465a7d", 1.6)
    } else {
      stroke(pen, "rgb(8 14 26 / 0.8)", 4.0)
      stroke(pen, "#b98a2e", 1.3)
      stroke(
        pen,
        "#fff0b8",
        2.4,
        dashes: [2.0, 14.0],
        offset: if forward > 0 { -scene.pulse } else { scene.pulse },
      )
    }
  }
}

pub fn draw_plan(pen: Pen, scene: Scene) {
  trace_route(pen, scene.lens, scene.aimed_from, scene.aimed_at else return)
  stroke(pen, "rgb(8 14 26 / 0.5)", 5.0)
  stroke(pen, "#fff", 2.0, dashes: [6.0, 7.0], offset: -scene.pulse)
}

pub fn draw_convoys(pen: Pen, scene: Scene) {
  for convoy in scene.convoys {
    journey = convoy.journey
    trace_route(pen, scene.lens, journey.last_leg().0, journey.to)
    stroke(pen, "#ff8a4c", 2.0, dashes: [0.5, 6.0])
    point = scene.lens.project(journey.position(scene.year))
    if point.depth <= 0.0 { continue }
    glow(pen, point.x, point.y, 20.0, "255 138 76", 0.9)
    circle(pen, point.x, point.y, 4.5)
    pen.fill_style = "#fff"
    pen.fill()
    label(pen, "{convoy.people} moving", point.x, point.y - 18.0, "#ffb070")
  }
}
