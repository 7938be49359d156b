// Round numbers for tests to share.
import ./angles { degree }
import ./mount { Mount, Pose }

pub const plain_mount = Mount {
  azimuth_speed: 2 * degree,
  altitude_speed: 1 * degree,
  settle_seconds: 5,
  min_altitude: 20 * degree,
  max_altitude: 85 * degree,
  min_turn: -270 * degree,
  max_turn: 270 * degree,
}

pub fn pose(turn: Int, altitude: Int) -> Pose {
  Pose { turn: turn * degree, altitude: altitude * degree }
}
