import ./angles { degree }
import ./clouds { Clouds }
import ./fixtures { cloud_at, plain_setup, pose, star_at, toward }
import ./mount { AltitudeLimit, Speed, unwrap }
import ./sky { Sky, Star }
import ./spot { Spot }

const parked = Fix { second: 0, pose: pose(0, 80) }

fn clear_night() -> Conditions { Conditions(plain_setup(), Clouds {}) }

fn visit(star: Star, second: Int) -> Visit {
  clear_night().visit_at(star, second, 0) else panic("the cable reaches everywhere")
}

fn kept(proposed: [Visit], conditions: Conditions = clear_night()) -> List<Text> {
  Tour(conditions, parked, proposed).visits.map(it => it.star.name)
}

test "a visit needs time for its slew, and a star that hasn't been visited" {
  (a, b) = (star_at("A", 0, 50), star_at("B", 90, 50))
  expect kept([visit(a, 36), visit(b, 140)]) == ["A", "B"]
  expect kept([visit(a, 34), visit(b, 140)]) == ["B"]
  expect kept([visit(a, 36), visit(b, 120)]) == ["A"]
  expect kept([visit(a, 36), visit(a, 140)]) == ["A"]
}

// A star in the west sinks by a degree in 277 seconds.
test "a star that sets partway through its visit is left out" {
  setting = star_at("Setting", 270, 21)
  expect kept([visit(setting, 225)]) == ["Setting"]
  expect kept([visit(setting, 240)]) == []
}

test "a star is left out once it has moved behind a cloud" {
  cloudy = Conditions(plain_setup(), cloud_at(Spot { x: 50.0, y: 4.0 }, 5.0))
  sinking = star_at("Sinking", 270, 50)
  expect kept([visit(sinking, 100)], conditions: cloudy) == ["Sinking"]
  expect kept([visit(sinking, 2700)], conditions: cloudy) == []
}

test "a star that would drag the mount past its limit is approached from the other side" {
  var setup = plain_setup()
  setup.mount.min_turn = -100
  short = Conditions(setup, Clouds {})

  // This star crosses north from east to west after about 180 seconds.
  crossing = star_at("Crossing", 1, 50)
  expect visit(crossing, 160).arrival.pose.turn > -100
  expect kept([visit(crossing, 160)], conditions: short) == []
  around = short.catch_star(crossing, parked, 0, not_before: 160)
  expect around is none
  setup.mount.max_turn = 400 * degree
  long = Conditions(setup, Clouds {})
  long_way = long.catch_star(crossing, parked, 0, not_before: 160) else panic("it's in reach")
  expect long_way.arrival.pose.turn > 359 * degree and long_way.arrival.second == 185
  expect kept([long_way], conditions: long) == ["Crossing"]
}

test "the telescope slews, waits, follows its star and then rests" {
  first = visit(star_at("A", 90, 50), 100)
  tour = Tour(clear_night(), parked, [first])
  expect tour.pose_at(0) == pose(0, 80) and tour.pose_at(10) == pose(20, 70)
  expect tour.pose_at(90) == first.arrival.pose
  expect tour.pose_at(120).direction() == clear_night().sky.locate(first.star, 120)
  expect tour.pose_at(3000) == first.departure.pose
}

// No claim covers the motors during a visit. Azimuth changes fastest at the equator, near the
// zenith.
test "the slowest motors can follow a star at the highest limit" {
  var night = plain_setup().night
  night.latitude = each(0.0, -30.0, 60.0, 89.5)
  sky = Sky(night)
  expect AltitudeLimit.of(89 * degree + 1) is none and Speed.of(degree / 4 - 1) is none
  for azimuth in 0..360 {
    point = sky.catalog_point(toward(azimuth, 89), 0)
    ra = point.y.atan2(point.x).to_degrees().floor_mod(360.0)
    next = sky.locate(Star { name: "A", ra, dec: point.z.asin().to_degrees() }, 1)
    expect (unwrap(next.azimuth, azimuth * degree) - azimuth * degree).abs() <= degree / 4
    expect (next.altitude - 89 * degree).abs() <= degree / 4
  }
}
