// The run that the page opens with: a made-up telescope on Cerro Pachón, in Chile.
import time
import ./angles { degree }
import ./invented
import ./mount { Mount, Pose }
import ./run { Run }
import ./setup { Obstruction, Setup }
import ./sky { Night }

pub fn tonight(now: Moment) -> Run {
  // It's dark there at 03:00 UTC all year. This is the next such hour that isn't yet over.
  start = time.date(now + 20h).start_of_day() + 3h
  setup = Setup {
    night: Night { latitude: -30.24, longitude: -70.74, start },
    mount: Mount {
      azimuth_speed: 2 * degree,
      altitude_speed: 1 * degree,
      settle_seconds: 5,
      min_altitude: 15 * degree,
      max_altitude: 86 * degree,
      min_turn: -270 * degree,
      max_turn: 270 * degree,
    },
    park: Pose { turn: -120 * degree, altitude: 70 * degree },
    obstructions: [
      Obstruction { from: 55 * degree, to: 125 * degree, height: 24 * degree },
      Obstruction { from: 200 * degree, to: 222 * degree, height: 32 * degree },
    ],
    minutes: 60,
    dwell_seconds: 50,
    max_stars: 100,
    sample_radius: 12 * degree,
  }

  Run(setup, invented.stars())
}
