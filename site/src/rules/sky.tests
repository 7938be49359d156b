import time
import ./angles { in_degrees }

fn night_at(latitude: Latitude, longitude: Longitude, start: Str) -> Night {
  Night { latitude, longitude, start: time.parse(start) else panic("that's a time") }
}

fn is_at(direction: Direction, azimuth: F64, altitude: F64) -> Bool {
  in_degrees(direction.azimuth).is_near(azimuth, 0.003)
    and in_degrees(direction.altitude).is_near(altitude, 0.003)
}

// These answers were worked out separately, by spherical trigonometry and yearly precession rates.
test "real stars are where they should be over Cerro Pachón" {
  sky = Sky(night_at(-30.24, -70.74, "2027-01-09T03:00:00Z"))
  sirius = Star { name: "Sirius", ra: 101.287, dec: -16.716 }
  achernar = Star { name: "Achernar", ra: 24.429, dec: -57.237 }
  polaris = Star { name: "Polaris", ra: 37.955, dec: 89.264 }
  expect is_at(sky.locate(sirius, 0), 56.236, 68.094)
  expect is_at(sky.locate(sirius, 3600), 15.502, 76.053)
  expect is_at(sky.locate(achernar, 1800), 218.929, 38.113)
  expect is_at(sky.locate(polaris, 0), 359.579, -29.733)
}

test "at the South Pole a star keeps its altitude" (second: u16, ra: u8) {
  sky = Sky(night_at(-90.0, 0.0, "2000-01-01T12:00:00Z"))
  expect sky.locate(Star { name: "A", ra: F64(ra), dec: -40.0 }, second).altitude == 40_000
}

test "a direction survives being made a vector" (direction: Direction) {
  expect Vector.toward(direction).direction() == direction
}

test "at the December solstice, the Sun passes over the Tropic of Capricorn at noon" {
  expect night_at(-23.44, 0.0, "2027-12-22T11:30:00Z").highest_sun(60) > 89_500
  expect night_at(23.44, 0.0, "2027-12-22T00:00:00Z").highest_sun(1) < -89_000
}
