// The chart's shapes, as SVG paths.
import ../rules/angles { Direction, degree, full_turn, in_degrees, right_angle }
import ../rules/clouds { Clouds, cell_width }
import ../rules/coverage { outline }
import ../rules/mount { Pose }
import ../rules/setup { Setup }
import ../rules/spot { Spot }
import ../rules/visit { Visit }

pub fn line(spots: [Spot]) -> Text {
  if spots.is_empty() { return "" }
  "M" + spots.map(spot => "{spot.x.to_fixed(2)} {spot.y.to_fixed(2)}").join("L")
}

// With round caps, lines of no length draw thousands of stars as one element.
pub fn dots(spots: [Spot]) -> Text { spots.map(spot => "{line([spot])}h0").join("") }

// A short arrow has a smaller head, so that it doesn't look longer than it is.
pub fn arrow(from: Spot, to: Spot) -> Text {
  share = 2.0 / max(from.distance_to(to), 4.0)
  (x, y) = ((from.x - to.x) * share, (from.y - to.y) * share)
  barbs = [-0.5, 0.5].map(side => Spot { x: to.x + x + side * y, y: to.y + y - side * x })
  line([from, to]) + line([barbs[0], to, barbs[1]])
}

pub fn radius_of(altitude: Int) -> F64 { in_degrees(right_angle - altitude) }

// A curve whose bearing and radius both change evenly. It may wind more than once.
pub fn spiral(from: Int, to: Int, first_radius: F64, last_radius: F64) -> List<Spot> {
  steps = (to - from).abs() / (3 * degree) + 1
  List.filled_by(steps + 1, i => {
    share = F64(i) / F64(steps)
    Spot.polar(
      in_degrees(from) + in_degrees(to - from) * share,
      first_radius + (last_radius - first_radius) * share,
    )
  })
}

// This goes around the chart the way that the mount turns, even if that's the long way.
pub fn slew(from: Pose, to: Pose) -> Text {
  line(spiral(from.turn, to.turn, radius_of(from.altitude), radius_of(to.altitude)))
}

fn wedge(from: Int, to: Int, height: Int) -> Text {
  top = radius_of(height)
  line(spiral(from, to, top, top) + spiral(to, from, 90.0, 90.0)) + "Z"
}

// The obstructions, and any part of the sky that the cable is too short to face.
pub fn blocked(setup: Setup) -> Text {
  var shapes = setup.obstructions.map(it => wedge(it.from, it.from + it.width(), it.height))
  (from, to) = (setup.mount.max_turn, setup.mount.min_turn + full_turn)
  if from < to { shapes.push(wedge(from, to, right_angle)) }
  shapes.join("")
}

pub fn sampled(visits: [Visit], radius: Int) -> Text {
  outlines = visits.map(visit => outline(visit.arrival.pose.direction(), radius))
  outlines.map(edge => track(edge) + "Z").join("")
}

pub fn track(directions: [Direction]) -> Text { line(directions.map(it => Spot.showing(it))) }

pub fn cloud(clouds: Clouds) -> Text {
  clouds.strips().map(it => "M{it.left} {it.top}h{it.width}v{cell_width}h-{it.width}Z").join("")
}
