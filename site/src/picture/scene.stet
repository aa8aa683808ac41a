// Everything that one frame of the globe shows.
import ../rules/equipment { Cable }
import ../rules/journey { Convoy }
import ../rules/sites { Site }
import ../rules/survey { Day, Survey }
import ../rules/vector { Vector }
import ./lens { Lens }

pub data Scene {
  lens: Lens,
  sun: Vector,
  year: F64,
  survey: read Survey,
  day: read Day,
  cables: [Cable],
  convoys: [Convoy],
  selected: Site,
  hovered: Site?,
  // The two ends of a cable, a move or a diversion that's being planned.
  aimed_from: Vector,
  aimed_at: Site?,
  // How far the sparks have run along the cables, in pixels.
  pulse: F64,
}

// The nearest site on the near side of the moon, if it's close enough to be what was meant.
pub fn site_under(lens: Lens, x: F64, y: F64) -> Site? {
  var nearest: Site? = none, least = 30.0
  for site in Site.all {
    point = lens.project(site.zenith())
    gap = (point.x - x).hypot(point.y - y)
    if point.depth > 0.0 and gap < least { (nearest, least) = (site, gap) }
  }

  nearest
}
