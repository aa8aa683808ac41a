// Projects the globe onto the screen, as it's seen from far away.
import ../rules/vector { Vector }

// The place on the moon that's in the middle of the view, in degrees.
pub data Viewpoint { latitude: F64, longitude: F64 }

// `depth` is positive on the side of the moon that faces the viewer.
pub data Point { x: F64, y: F64, depth: F64 }

pub data Lens { width: F64, height: F64, radius: F64, right: Vector, up: Vector, toward: Vector }

pub fn Lens.new(over: Viewpoint, width: F64, height: F64) -> Lens {
  Lens {
    width,
    height,
    radius: max(0.44 * min(width, height), 1.0),
    right: Vector.at(0.0, over.longitude + 90.0),
    up: Vector.at(over.latitude + 90.0, over.longitude),
    toward: Vector.at(over.latitude, over.longitude),
  }
}

pub fn Lens.project(self, place: Vector) -> Point {
  Point {
    x: @width / 2.0 + @radius * place.dot(@right),
    y: @height / 2.0 - @radius * place.dot(@up),
    depth: place.dot(@toward),
  }
}
