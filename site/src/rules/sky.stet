// Where each star is at each second of a run. The formulas are from chapters 12, 13 and 21 of
// Meeus's Astronomical Algorithms.
import json { Json }
import ./angles { Altitude, Direction }
import ./vector { Rotation, Vector }

pub type Latitude = F64 where -90.0 <= it <= 90.0
pub type Longitude = F64 where -180.0 <= it <= 180.0
pub type RightAscension = F64 where 0.0 <= it <= 360.0

// A star is known by its name. Its coordinates are in degrees, for the equinox J2000.
pub data Star { name: Text, ra: RightAscension, dec: Latitude, magnitude: F64? = none }
pub Star is Json

// Where and when a run takes place. Longitude is positive to the east.
pub data Night { latitude: Latitude, longitude: Longitude, start: Moment }
pub Night is Json

const j2000_ms = 946_728_000_000
const seconds_a_day = 86_400.0
const sidereal_degrees_a_day = 360.98564736629

fn Night.days_since_j2000(self) -> F64 { F64(@start.ms() - j2000_ms) / 1000.0 / seconds_a_day }

// The rotations that carry a catalog's coordinates to those of one night's sky.
pub type Sky { first_spin: Rotation, pole_drift: Rotation, spin_at_start: F64, to_zenith: Rotation }

pub fn Sky.new(night: Night) -> Sky {
  days = night.days_since_j2000()
  centuries = days / 36_525.0
  sidereal_time = 280.46061837 + sidereal_degrees_a_day * days + night.longitude

  // These are the three angles of precession.
  zeta = (0.6406161 + 0.0000839 * centuries) * centuries
  theta = (0.5567530 - 0.0001185 * centuries) * centuries
  z = (0.6406161 + 0.0003041 * centuries) * centuries

  Sky {
    first_spin: Rotation(zeta),
    pole_drift: Rotation(theta),
    spin_at_start: (z - sidereal_time).floor_mod(360.0),
    to_zenith: Rotation(90.0 - night.latitude),
  }
}

fn Sky.spin(self, second: Int) -> Rotation {
  Rotation(@spin_at_start - F64(second) * sidereal_degrees_a_day / seconds_a_day)
}

pub fn Star.catalog_point(self) -> Vector { Vector.at(@ra, @dec) }

// Where a star is, this many seconds into the run.
pub fn Sky.locate(self, star: Star, second: Int) -> Direction {
  tonight = star.catalog_point().spun(@first_spin).tilted(@pole_drift)
  tonight.spun(@spin(second)).tilted(@to_zenith).direction()
}

// The reverse of `locate`: the point of the catalog that's seen in a direction at this second.
pub fn Sky.catalog_point(self, direction: Direction, second: Int) -> Vector {
  tonight = Vector.toward(direction).tilted(@to_zenith.reversed()).spun(@spin(second).reversed())
  tonight.tilted(@pole_drift.reversed()).spun(@first_spin.reversed())
}

// The Sun's place at the start, to within a degree, which is enough to tell night from day.
fn Night.sun(self) -> Star {
  days = @days_since_j2000()
  anomaly = (357.528 + 0.9856003 * days).floor_mod(360.0).to_radians()
  longitude = (280.460 + 0.9856091 * days + 1.915 * anomaly.sin()).floor_mod(360.0).to_radians()
  tilt = 23.439.to_radians()
  Star {
    name: "Sun",
    ra: (tilt.cos() * longitude.sin()).atan2(longitude.cos()).to_degrees().floor_mod(360.0),
    dec: (tilt.sin() * longitude.sin()).asin().to_degrees(),
  }
}

pub fn Night.highest_sun(self, minutes: Int) -> Altitude {
  (sky, sun) = (Sky(self), @sun())
  var highest = sky.locate(sun, 0).altitude
  for minute in 1..=minutes {
    highest = max(highest, sky.locate(sun, minute * 60).altitude)
  }

  highest
}
