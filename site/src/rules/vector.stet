// Directions in space. In the moon's own frame, z points to the north pole and x to longitude 0.
pub data Vector { x: F64, y: F64, z: F64 }

// The point of the unit sphere at a latitude and a longitude, both in degrees.
pub fn Vector.at(latitude: F64, longitude: F64) -> Vector {
  (north, east) = (latitude.to_radians(), longitude.to_radians())
  Vector { x: north.cos() * east.cos(), y: north.cos() * east.sin(), z: north.sin() }
}

pub fn Vector.latitude(self) -> F64 { @z.atan2(@x.hypot(@y)).to_degrees() }

pub fn Vector.longitude(self) -> F64 { @y.atan2(@x).to_degrees() }

pub fn Vector.dot(self, other: Vector) -> F64 { @x * other.x + @y * other.y + @z * other.z }

// The angle between two unit vectors, in radians.
pub fn Vector.angle_to(self, other: Vector) -> F64 { @dot(other).clamp(-1.0, 1.0).acos() }

pub fn Vector.plus(self, other: Vector) -> Vector {
  Vector { x: @x + other.x, y: @y + other.y, z: @z + other.z }
}

pub fn Vector.times(self, scale: F64) -> Vector {
  Vector { x: @x * scale, y: @y * scale, z: @z * scale }
}

pub fn Vector.unit(self) -> Vector { @times(1.0 / @dot(self).sqrt()) }

// The point that's `part` of the way along the shortest path over the sphere.
pub fn Vector.along(self, end: Vector, part: F64) -> Vector {
  // Every way to the opposite point is as short, so a nudge chooses the one over the north pole.
  sideways = end.plus(@times(-@dot(end))).plus(Vector { x: 0.0, y: 0.0, z: 0.000001 }).unit()
  angle = part * @angle_to(end)
  @times(angle.cos()).plus(sideways.times(angle.sin()))
}

expect Vector.at(0.0, 10.0).along(Vector.at(0.0, 90.0), 0.25).angle_to(Vector.at(0.0, 30.0)) < 0.001
expect Vector.at(0.0, 15.0).along(Vector.at(0.0, -165.0), 0.5).z > 0.999
