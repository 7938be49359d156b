// The sky laid flat, as it is on the chart.
import ./angles { Direction, in_degrees }

// The zenith is at the origin, and the horizon is 90 away. North is up and east is left, as they
// are for someone who lies down to look. As in SVG, y grows downward.
pub data Spot { x: F64, y: F64 }

pub fn Spot.polar(azimuth_degrees: F64, radius: F64) -> Spot {
  angle = azimuth_degrees.to_radians()
  Spot { x: -radius * angle.sin(), y: -radius * angle.cos() }
}

pub spec fn Spot.is_on_chart(self) -> Bool { -90.0 <= @x <= 90.0 and -90.0 <= @y <= 90.0 }

pub fn Spot.showing(direction: Direction) -> Spot {
  // The prover can't follow a sine.
  tested claim if direction.altitude >= 0 { result.is_on_chart() }

  Spot.polar(in_degrees(direction.azimuth), 90.0 - in_degrees(direction.altitude))
}

pub fn Spot.distance_to(self, other: Spot) -> F64 { (@x - other.x).hypot(@y - other.y) }

pub fn Spot.distance_to_line(self, from: Spot, to: Spot) -> F64 {
  (dx, dy) = (to.x - from.x, to.y - from.y)
  length_squared = dx * dx + dy * dy
  if length_squared == 0.0 { return @distance_to(from) }
  along = (((@x - from.x) * dx + (@y - from.y) * dy) / length_squared).clamp(0.0, 1.0)
  @distance_to(Spot { x: from.x + along * dx, y: from.y + along * dy })
}
