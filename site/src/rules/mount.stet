// An alt-azimuth mount, whose cable lets it turn only so far each way.
import json { Json }
import ./angles { Altitude, Azimuth, Direction, degree, full_turn, half_turn }

// How far the mount has turned from north, with no wrapping. Turns of -90° and 270° both point
// west, but leave the cable wound in opposite ways.
pub type Turn = Int where -2 * full_turn <= it <= 2 * full_turn

// A star's azimuth changes ever faster near the zenith. At 89° it reaches 0.24° a second, so these
// two ranges together let any mount follow any star that it may point at.
pub type AltitudeLimit = Int where 0 <= it <= 89 * degree
pub type Speed = Int where degree / 4 <= it <= 90 * degree

pub type Pause = Int where 0 <= it <= 600

pub data Pose { turn: Turn, altitude: Altitude }
pub Pose is Json

pub fn Pose.direction(self) -> Direction {
  Direction { azimuth: @turn.floor_mod(full_turn), altitude: @altitude }
}

pub data Mount {
  azimuth_speed: Speed,
  altitude_speed: Speed,
  settle_seconds: Pause,
  min_altitude: AltitudeLimit,
  max_altitude: AltitudeLimit,
  min_turn: Turn,
  max_turn: Turn,
}

pub Mount is Json

pub fn Mount.cable_allows(self, turn: Int) -> Bool { @min_turn <= turn <= @max_turn }

// Of all the turns that point to an azimuth, the one nearest to `near`, whatever the cable allows.
pub fn unwrap(azimuth: Azimuth, near: Turn) -> Int {
  claim result.floor_mod(full_turn) == azimuth
  claim -half_turn <= result - near <= half_turn

  near + (azimuth - near + half_turn).floor_mod(full_turn) - half_turn
}

// The nearest turn that points to an azimuth and that the cable allows. It may be the long way
// around, and there's none if the cable is too short to face that way at all.
pub fn Mount.turn_to(self, azimuth: Azimuth, from: Turn) -> Turn? {
  require @cable_allows(from)
  claim if result is some(turn) { @cable_allows(turn) and turn.floor_mod(full_turn) == azimuth }
  claim every other: Turn {
    if @cable_allows(other) and other.floor_mod(full_turn) == azimuth {
      result is some(turn) and (turn - from).abs() <= (other - from).abs()
    }
  }

  short_way = unwrap(azimuth, from)
  if @cable_allows(short_way) { return short_way }
  long_way = if short_way > from { short_way - full_turn } else { short_way + full_turn }
  if @cable_allows(long_way) { long_way } else { none }
}

// Both motors run at once, so the slower one sets the time. Then the mount has to settle.
pub fn Mount.slew_seconds(self, from: Pose, to: Pose) -> Int {
  claim (result - @settle_seconds) * @azimuth_speed >= (to.turn - from.turn).abs()
  claim (result - @settle_seconds) * @altitude_speed >= (to.altitude - from.altitude).abs()
  claim result >= @settle_seconds

  turning = (to.turn - from.turn).abs().ceil_div(@azimuth_speed)
  tilting = (to.altitude - from.altitude).abs().ceil_div(@altitude_speed)
  max(turning, tilting) + @settle_seconds
}

fn approach(from: Int, to: Int, step: Int) -> Int {
  if from < to { min(from + step, to) } else { max(from - step, to) }
}

// Where the mount is, some seconds into a slew.
pub fn Mount.pose_during_slew(self, from: Pose, to: Pose, seconds: u16) -> Pose {
  claim min(from.turn, to.turn) <= result.turn <= max(from.turn, to.turn)
  claim if seconds >= @slew_seconds(from, to) - @settle_seconds { result == to }

  Pose {
    turn: approach(from.turn, to.turn, @azimuth_speed * seconds),
    altitude: approach(from.altitude, to.altitude, @altitude_speed * seconds),
  }
}
