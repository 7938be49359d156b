// Round numbers for tests to share.
import time
import ./angles { Direction, degree }
import ./mount { Mount, Pose }
import ./setup { Setup }
import ./sky { Night, Sky, Star }

pub const plain_mount = Mount {
  azimuth_speed: 2 * degree,
  altitude_speed: 1 * degree,
  settle_seconds: 5,
  min_altitude: 20 * degree,
  max_altitude: 85 * degree,
  min_turn: -270 * degree,
  max_turn: 270 * degree,
}

// A real time at which no run in these tests is live.
pub const rehearsal = Moment.epoch()

pub fn pose(turn: Int, altitude: Int) -> Pose {
  Pose { turn: turn * degree, altitude: altitude * degree }
}

pub fn toward(azimuth: Int, altitude: Int) -> Direction { pose(azimuth, altitude).direction() }

pub fn plain_setup() -> Setup {
  start = time.parse("2027-01-09T03:00:00Z") else panic("that's a time")
  Setup {
    night: Night { latitude: -30.24, longitude: -70.74, start },
    mount: plain_mount,
    park: pose(0, 80),
    obstructions: [],
    minutes: 60,
    dwell_seconds: 45,
    max_stars: 100,
    sample_radius: 12 * degree,
  }
}

// A star that's at this azimuth and altitude as the plain setup's run begins.
pub fn star_at(name: Str, azimuth: Int, altitude: Int) -> Star {
  point = Sky(plain_setup().night).catalog_point(toward(azimuth, altitude), 0)
  ra = point.y.atan2(point.x).to_degrees().floor_mod(360.0)
  Star { name, ra, dec: point.z.asin().to_degrees() }
}
