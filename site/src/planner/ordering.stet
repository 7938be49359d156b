// Puts places in an order that keeps the slews short, and decides how the cable is wound at each.
import ../rules/angles { Direction, half_turn }
import ../rules/mount { Mount, Pose, Turn }

// A place to visit. `pin` names the star if it has to be that one, and otherwise any will do.
pub data Aim { direction: Direction, pin: Text? = none }

pub data Waypoint { pose: Pose, pin: Text? = none }

// A change has to save this many seconds, so that rounding can't make two orders swap forever.
const least_saving = 0.01

// Returns routes that wind the cable one way, the other way and as little as possible, with the
// quickest first. The aims that the cable can't reach are left out.
pub fn routes(mount: Mount, start: Pose, aims: [Aim]) -> List<List<Waypoint>> {
  middles = [start.turn + half_turn, start.turn - half_turn, start.turn]
  sweeps =
    middles.map(middle => Sweep(mount, start, aims, middle.clamp(mount.min_turn, mount.max_turn)))
  sweeps.sorted_by(sweep => sweep.seconds()).map(sweep => sweep.points[1..].list())
}

// The first point is where the telescope starts, so it stays first.
type Sweep { mount: Mount, points: List<Waypoint> }

fn Sweep.new(mount: Mount, start: Pose, aims: [Aim], middle: Turn) -> Sweep {
  var points = aims.filter_map(aim => {
    turn = try mount.turn_to(aim.direction.azimuth, middle)
    Waypoint { pose: Pose { turn, altitude: aim.direction.altitude }, pin: aim.pin }
  })

  points.sort_by(point => if middle >= start.turn { point.pose.turn } else { -point.pose.turn })
  points.insert(0, Waypoint { pose: start })

  var sweep = Sweep { mount, points }
  loop {
    before = sweep.seconds()
    sweep.reverse_stretches()
    sweep.move_points()
    if before - sweep.seconds() < least_saving { return sweep }
  }
}

// Roughly how long it takes from one point to another. The sweep may end anywhere, so a leg to
// beyond its end is free.
fn Sweep.leg(self, from: Int, to: Int) -> F64 {
  if to == @points.size { return 0.0 }
  turning = F64(@points[from].pose.turn - @points[to].pose.turn).abs() / F64(@mount.azimuth_speed)
  tilting =
    F64(@points[from].pose.altitude - @points[to].pose.altitude).abs() / F64(@mount.altitude_speed)

  // The faster motor costs no time, but counting a little of it avoids needless zigzags.
  max(turning, tilting) + 0.1 * min(turning, tilting)
}

fn Sweep.seconds(self) -> F64 {
  var total = 0.0
  for i in 1..@points.size { total += @leg(i - 1, i) }
  total
}

// Reverses each stretch that's quicker the other way. This is known as 2-opt.
fn Sweep.reverse_stretches(edit self) {
  for first in 1..@points.size {
    for last in first + 1..@points.size {
      now = @leg(first - 1, first) + @leg(last, last + 1)
      reversed = @leg(first - 1, last) + @leg(first, last + 1)
      if now - reversed > least_saving { @points[first..last + 1].reverse() }
    }
  }
}

// Moves each point to somewhere that it's less of a detour.
fn Sweep.move_points(edit self) {
  for i in 1..@points.size {
    detour = @leg(i - 1, i) + @leg(i, i + 1) - @leg(i - 1, i + 1)
    for after in 0..@points.size {
      if after == i or after == i - 1 { continue }
      detour_there = @leg(after, i) + @leg(i, after + 1) - @leg(after, after + 1)
      if detour - detour_there > least_saving {
        point = @points.remove(i)
        @points.insert(if after < i { after + 1 } else { after }, point)
        break
      }
    }
  }
}
