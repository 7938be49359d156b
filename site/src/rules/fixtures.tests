// Round numbers and small builders for tests to share.
import time
import ./angles { Direction, degree }
import ./clouds { Brush, Clouds }
import ./mount { Mount, Pose }
import ./setup { Setup }
import ./sky { Night, Sky, Star }
import ./spot { Spot }
import ./visit { Visit }

pub const plain_mount = Mount {
  azimuth_speed: 2 * degree,
  altitude_speed: 1 * degree,
  settle_seconds: 5,
  min_altitude: 20 * degree,
  max_altitude: 85 * degree,
  min_turn: -270 * degree,
  max_turn: 270 * degree,
}

// A real time at which no run in these tests is live.
pub const rehearsal = Moment.epoch()

// The real time at this second of a run.
pub fn real_time(setup: Setup, second: Int) -> Moment { setup.night.start + 1s * second }

pub fn pose(turn: Int, altitude: Int) -> Pose {
  Pose { turn: turn * degree, altitude: altitude * degree }
}

pub fn toward(azimuth: Int, altitude: Int) -> Direction { pose(azimuth, altitude).direction() }

pub fn plain_setup() -> Setup {
  start = time.parse("2027-01-09T03:00:00Z") else panic("that's a time")
  Setup {
    night: Night { latitude: -30.24, longitude: -70.74, start },
    mount: plain_mount,
    park: pose(0, 80),
    obstructions: [],
    minutes: 60,
    dwell_seconds: 45,
    max_stars: 100,
    sample_radius: 12 * degree,
  }
}

// A star that's at this azimuth and altitude as the plain setup's run begins.
pub fn star_at(name: Str, azimuth: Int, altitude: Int) -> Star {
  point = Sky(plain_setup().night).catalog_point(toward(azimuth, altitude), 0)
  ra = point.y.atan2(point.x).to_degrees().floor_mod(360.0)
  Star { name, ra, dec: point.z.asin().to_degrees() }
}

// One dab of a brush whose radius is this many degrees.
pub fn cloud_at(spot: Spot, radius: F64) -> Clouds {
  var clouds = Clouds {}
  clouds.stroke(Brush { radius }, spot, spot)
  clouds
}

pub fn cloud_toward(place: Direction, radius: F64) -> Clouds {
  cloud_at(Spot.showing(place), radius)
}

pub fn cloud_over(visit: Visit, radius: F64 = 15.0) -> Clouds {
  cloud_toward(visit.arrival.pose.direction(), radius)
}
