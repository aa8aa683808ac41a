// Where the globe is seen from, and how far it has turned.
import ../picture/lens { Viewpoint }

// A real day there lasts under nine of ours, which would be a blur, so the picture takes its time.
const seconds_a_turn = 24.0

pub var viewpoint = Viewpoint { latitude: 32.0, longitude: 62.0 }
pub var turn = 0.0

// The camera stays put among the stars, so the ground passes under it.
pub fn spin(seconds: F64) {
  @turn += seconds / seconds_a_turn
  @viewpoint.longitude -= 360.0 * seconds / seconds_a_turn
}
