import random
import time
import ./angles { in_degrees }
import ./fixtures { plain_setup }
import ./settings { starting_at }

fn night_at(latitude: Latitude, longitude: Longitude, start: Str) -> Night {
  Night { latitude, longitude, start: time.parse(start) else panic("that's a time") }
}

fn is_at(direction: Direction, azimuth: F64, altitude: F64) -> Bool {
  in_degrees(direction.azimuth).is_near(azimuth, 0.003)
    and in_degrees(direction.altitude).is_near(altitude, 0.003)
}

// These answers were worked out separately, by spherical trigonometry and yearly precession rates.
test "real stars are where they should be over Cerro Pachón" {
  sky = Sky(night_at(-30.24, -70.74, "2027-01-09T03:00:00Z"))
  sirius = Star { name: "Sirius", ra: 101.287, dec: -16.716 }
  achernar = Star { name: "Achernar", ra: 24.429, dec: -57.237 }
  polaris = Star { name: "Polaris", ra: 37.955, dec: 89.264 }
  expect is_at(sky.locate(sirius, 0), 56.236, 68.094)
  expect is_at(sky.locate(sirius, 3600), 15.502, 76.053)
  expect is_at(sky.locate(achernar, 1800), 218.929, 38.113)
  expect is_at(sky.locate(polaris, 0), 359.579, -29.733)
}

test "at the South Pole a star keeps its altitude" (second: u16, ra: u8) {
  sky = Sky(night_at(-90.0, 0.0, "2000-01-01T12:00:00Z"))
  expect sky.locate(Star { name: "A", ra: F64(ra), dec: -40.0 }, second).altitude == 40_000
}

test "a direction survives being made a vector" (direction: Direction) {
  expect Vector.toward(direction).direction() == direction
}

test "at the December solstice, the Sun passes over the Tropic of Capricorn at noon" {
  expect night_at(-23.44, 0.0, "2027-12-22T11:30:00Z").highest_sun(60) > 89_500
  expect night_at(23.44, 0.0, "2027-12-22T00:00:00Z").highest_sun(1) < -89_000
}

// Example 21.b of Meeus precesses θ Persei to a declination of 49.348483°.
test "at the North Pole, a star's altitude is its published declination for that date" {
  sky = Sky(night_at(90.0, 0.0, "2028-11-13T04:33:36Z"))
  expect sky.locate(Star { name: "θ Persei", ra: 41.054063, dec: 49.22775 }, 0).altitude == 49_348
}

// A second way to place a star, with no constant or helper of the code's. In place of Meeus's three
// angles and sidereal time, it has the IAU 2006 pole and Earth rotation angle, without nutation.
// It returns how far the star is toward the north, the east and the zenith.
fn by_rotation_angle(night: Night, star: Star, second: Int) -> (F64, F64, F64) {
  noon_2000 = time.parse("2000-01-01T12:00:00Z") else panic("that's a time")
  days = F64((night.start + 1s * second - noon_2000).ms()) / 86_400_000.0
  t = days / 36_525.0
  pole_x = ((2004.191898 - (0.4297829 + 0.19861834 * t) * t) * t / 3600.0).to_radians()
  pole_y = (-(0.025896 + 22.4072747 * t) * t / 3600.0).to_radians()
  pole_z = (1.0 - pole_x * pole_x - pole_y * pole_y).sqrt()

  (ra, dec) = (star.ra.to_radians(), star.dec.to_radians())
  (x, y, z) = (dec.cos() * ra.cos(), dec.cos() * ra.sin(), dec.sin())
  shift = z + (pole_x * x + pole_y * y) / (1.0 + pole_z)
  (x_tonight, y_tonight) = (x - pole_x * shift, y - pole_y * shift)
  (sin_dec, cos_dec) = (pole_x * x + pole_y * y + pole_z * z, x_tonight.hypot(y_tonight))

  turns = (0.779057273264 + 1.00273781191135448 * days).floor_mod(1.0)
  hour_angle = (360.0 * turns + night.longitude).to_radians() - y_tonight.atan2(x_tonight)
  latitude = night.latitude.to_radians()
  north = latitude.cos() * sin_dec - latitude.sin() * cos_dec * hour_angle.cos()
  up = latitude.sin() * sin_dec + latitude.cos() * cos_dec * hour_angle.cos()
  (north, -cos_dec * hour_angle.sin(), up)
}

// Rounding both angles to thousandths accounts for up to 0.0007° of this.
fn degrees_of_disagreement(night: Night, star: Star, second: Int) -> F64 {
  place = Sky(night).locate(star, second)
  (azimuth, altitude) = (F64(place.azimuth) / 1000.0, F64(place.altitude) / 1000.0)
  (level, height) = (altitude.to_radians().cos(), altitude.to_radians().sin())
  (north, east, up) = by_rotation_angle(night, star, second)
  northward = level * azimuth.to_radians().cos() - north
  eastward = level * azimuth.to_radians().sin() - east
  northward.hypot(eastward).hypot(height - up).to_degrees()
}

// Both ways are short series in time, so neither can judge the other over thousands of years.
test "a second method agrees on any star, from any site, on any night from 1900 to 2100" (
  seed: u32,
) {
  var rng = random.new(seed)
  for _ in 0..50 {
    var night =
      night_at(180.0 * rng.float() - 90.0, 360.0 * rng.float() - 180.0, "1900-01-01T00:00:00Z")
    night.start += 1s * rng.below(73_414 * 86_400)
    star = Star { name: "A", ra: 360.0 * rng.float(), dec: 180.0 * rng.float() - 90.0 }
    expect degrees_of_disagreement(night, star, rng.below(180 * 60 + 1)) < 0.002
  }
}

test "it agrees at the poles, the equator and the date line, and across midnight on a leap day" {
  start = each(
    "1900-01-01T00:00:00Z",
    "1969-12-31T23:30:00Z",
    "2028-02-29T23:30:00Z",
    "2100-12-31T23:59:59Z",
  )
  night = night_at(each(-90.0, 0.0, 90.0), each(-180.0, 0.0, 180.0), start)
  star = Star { name: "A", ra: each(0.0, 360.0), dec: each(-90.0, 0.0, 90.0) }
  for second in [0, 180 * 60] { expect degrees_of_disagreement(night, star, second) < 0.002 }
}

test "it agrees in every year that can be entered, and those include 1900 to 2100" {
  for year in 1..=9999 {
    start = night_at(0.0, 0.0, "{year.zero_pad(4)}-06-01T03:00:00Z").start
    setup = starting_at(plain_setup(), start) catch _ {
      expect year < 1900 or year > 2100
      continue
    }

    star = Star { name: "A", ra: F64(year * 37 % 360), dec: F64(year % 180 - 90) }
    expect degrees_of_disagreement(setup.night, star, 0) < 0.002
  }
}
