// Where the globe is seen from, and how far it has turned.
import ../picture/lens { Viewpoint }
import ../rules/sites { Site }

// A real day there lasts under nine of ours, which would be a blur, so the picture takes its time.
const seconds_a_turn = 24.0

pub var viewpoint = Viewpoint { latitude: 32.0, longitude: 62.0 }
pub var turn = 0.0

// The site that the camera is gliding to.
var goal: Site? = none

// The camera stays put among the stars and the ground passes under it, unless it `holds_ground`.
pub fn spin(seconds: F64, holds_ground: Bool = false) {
  @turn += seconds / seconds_a_turn
  if not holds_ground and @goal is none { @viewpoint.longitude -= 360.0 * seconds / seconds_a_turn }
}

// The distances are in the moon's radii on the screen.
pub fn drag(right: F64, down: F64) {
  @goal = none
  @viewpoint.longitude -= right.to_degrees()
  @viewpoint.latitude = (@viewpoint.latitude + down.to_degrees()).clamp(-90.0, 90.0)
}

pub fn look_at(site: Site) { @goal = site }

// It stops short of the site's latitude, so that the equator stays in sight.
pub fn glide(seconds: F64) {
  site = @goal else return
  north = 0.55 * F64(site.band.latitude) - @viewpoint.latitude
  east = (F64(site.longitude) - @viewpoint.longitude + 180.0).floor_mod(360.0) - 180.0
  part = min(5.0 * seconds, 1.0)
  @viewpoint.latitude += part * north
  @viewpoint.longitude += part * east
  if north.hypot(east) < 0.3 { @goal = none }
}
