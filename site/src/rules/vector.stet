// Points on the unit sphere, which are easier to rotate and compare than pairs of angles.
import ./angles { Direction, from_degrees, full_turn, in_degrees }

// From the ground, x points south, y east and z up.
pub data Vector { x: F64 = 0.0, y: F64 = 0.0, z: F64 = 0.0 }

pub type Rotation { cos: F64, sin: F64 }

pub fn Rotation.new(degrees: F64) -> Rotation {
  Rotation { cos: degrees.to_radians().cos(), sin: degrees.to_radians().sin() }
}

pub fn Rotation.reversed(self) -> Rotation { Rotation { cos: @cos, sin: -@sin } }

// The point that's `around` degrees from x toward y, and `up` degrees toward z.
pub fn Vector.at(around: F64, up: F64) -> Vector {
  Vector { x: 1.0 }.tilted(Rotation(up)).spun(Rotation(around))
}

pub fn Vector.toward(direction: Direction) -> Vector {
  Vector.at(180.0 - in_degrees(direction.azimuth), in_degrees(direction.altitude))
}

pub fn Vector.direction(self) -> Direction {
  Direction {
    azimuth: from_degrees(@y.atan2(-@x).to_degrees()).floor_mod(full_turn),
    altitude: from_degrees(@z.atan2((@x * @x + @y * @y).sqrt()).to_degrees()),
  }
}

// Rotates x toward y.
pub fn Vector.spun(self, by: Rotation) -> Vector {
  Vector { x: by.cos * @x - by.sin * @y, y: by.sin * @x + by.cos * @y, z: @z }
}

// Rotates x toward z.
pub fn Vector.tilted(self, by: Rotation) -> Vector {
  Vector { x: by.cos * @x - by.sin * @z, y: @y, z: by.sin * @x + by.cos * @z }
}

// The cosine of the angle between two points, so the larger it is, the closer they are.
pub fn Vector.closeness(self, other: Vector) -> F64 { @x * other.x + @y * other.y + @z * other.z }

// The closeness of the nearest of some points. If there are none, it's as low as can be.
pub fn Vector.closeness_to_any(self, others: [Vector]) -> F64 {
  var best = -1.0
  for other in others { best = max(best, @closeness(other)) }
  best
}

pub fn degrees_apart(closeness: F64) -> F64 { closeness.clamp(-1.0, 1.0).acos().to_degrees() }

pub fn Vector.plus(self, other: Vector) -> Vector {
  Vector { x: @x + other.x, y: @y + other.y, z: @z + other.z }
}

// Brings a sum of points back to the sphere, unless they cancel out.
pub fn Vector.normalized(self) -> Vector? {
  length = @closeness(self).sqrt()
  if length < 1e-9 { return none }
  Vector { x: @x / length, y: @y / length, z: @z / length }
}
