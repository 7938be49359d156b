// How well some visits cover the sky. A pointing error belongs to the mount and not to the stars,
// so what's covered is azimuth and altitude.
import ./angles { Direction, in_degrees }
import ./setup { Setup }
import ./vector { Rotation, Vector, degrees_apart }
import ./visit { Visit }

const probe_count = 2000
const golden_angle = 137.50776405

// Directions that are spread evenly above the horizon, so that counting them measures an area.
pub const probes: List<Direction> = List.filled_by(probe_count, i => {
  height = (F64(i) + 0.5) / F64(probe_count)
  Vector.at((F64(i) * golden_angle).floor_mod(360.0), height.asin().to_degrees()).direction()
})

pub fn sampled_point(visit: Visit) -> Vector { Vector.toward(visit.arrival.pose.direction()) }

// `widest_gap` is the farthest that any part of the sky is from a visit, in degrees.
pub data Coverage { percent_sampled: Int, widest_gap: F64 }

// This measures all that the telescope could see on a clear night, so cloud counts against it.
// It's none if there's no visit, or no such sky.
pub fn measure(setup: Setup, samples: [Vector]) -> Coverage? {
  if samples.is_empty() { return none }
  visible = probes.filter(probe => setup.can_see(probe))
  gaps = visible.map(probe => degrees_apart(Vector.toward(probe).closeness_to_any(samples)))
  widest_gap = try gaps.max()
  sampled = gaps.count(gap => gap <= in_degrees(setup.sample_radius))
  Coverage { percent_sampled: 100 * sampled / gaps.size, widest_gap }
}

// The edge of the sky that one visit samples. It's a circle on the sphere, but not on the chart.
pub fn outline(center: Direction, radius: Int) -> List<Direction> {
  down = Rotation(in_degrees(center.altitude) - 90.0)
  around = Rotation(180.0 - in_degrees(center.azimuth))
  List.filled_by(30, i => {
    Vector.at(F64(i) * 12.0, 90.0 - in_degrees(radius)).tilted(down).spun(around).direction()
  })
}
