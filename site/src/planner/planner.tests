import random
import ../rules/angles { degree, half_turn }
import ../rules/clouds { Brush, Clouds }
import ../rules/coverage { measure }
import ../rules/fixtures { cloud_at, plain_setup, star_at }
import ../rules/invented
import ../rules/mount { Mount, Pose }
import ../rules/setup { Dwell, Setup }
import ../rules/sky { Latitude }
import ../rules/spot { Spot }
import ../rules/tour { Tour }

fn request_for(setup: Setup, clouds: Clouds = Clouds {}) -> Request {
  Request {
    conditions: Conditions(setup, clouds),
    origin: Fix { second: 0, pose: setup.park },
    others: invented.stars(),
  }
}

// A tour would drop an unsafe visit and leave a hole, so the planner shouldn't propose any.
fn checked_plan(request: Request) -> List<Visit> {
  visits = plan(request)
  expect Tour(request.conditions, request.origin, visits).visits == visits
  visits
}

fn widest_gap(setup: Setup, visits: [Visit]) -> F64 {
  measure(setup, visits.map(sampled_point))?.widest_gap else panic("there are visits")
}

test "a clear hour is filled, and covers the sky without unwinding the cable" {
  visits = checked_plan(request_for(plain_setup()))
  expect visits.size >= 55 and widest_gap(plain_setup(), visits) < 15.0
  for i in 1..visits.size {
    expect (visits[i].arrival.pose.turn - visits[i - 1].departure.pose.turn).abs() < half_turn
  }
}

test "slow motors get fewer stars, which are still all over the sky" {
  var setup = plain_setup()
  (setup.mount.azimuth_speed, setup.mount.altitude_speed) = (degree / 4, degree / 4)
  visits = checked_plan(request_for(setup))
  expect 20 <= visits.size <= 30 and widest_gap(setup, visits) < 25.0
}

test "a short list is used up, even if that means waiting for a star to rise" {
  others = [star_at("Rising", 90, 12), star_at("Up", 200, 50), star_at("Never", 0, -30)]
  visits = checked_plan(Request { ..request_for(plain_setup()), others })
  expect visits.map(visit => visit.star.name) == ["Up", "Rising"]
}

// It takes under five minutes to climb from one limit to the other.
test "a star that's only briefly in view is visited" {
  var setup = plain_setup()
  setup.mount.max_altitude = 21 * degree
  visits = checked_plan(Request { ..request_for(setup), others: [star_at("Brief", 90, 19)] })
  expect visits.map(visit => visit.star.name) == ["Brief"]
}

test "a tour doesn't end while some star could still be caught for a whole minute" {
  var rng = random.new(each(0..40)), setup = plain_setup(), clouds = Clouds {}
  setup.night.latitude = 140.0 * rng.float() - 70.0
  for row in -45..=45 {
    for column in -45..=45 {
      if rng.below(8) > 0 { clouds.cells.add((column, row)) }
    }
  }

  request = Request { ..request_for(setup, clouds: clouds), others: invented.stars()[..60] }
  tour = Tour(request.conditions, request.origin, checked_plan(request))
  end = tour.end()
  for star in request.others {
    if tour.visits.any(visit => visit.star == star) { continue }
    var chances_in_a_row = 0
    for second in end.second..=setup.seconds() {
      is_a_chance = request.conditions.visit_at(star, second, end.pose.turn) is some(visit)
        and end.can_reach(visit.arrival, setup.mount)
        and visit.is_safe(request.conditions)
      chances_in_a_row = if is_a_chance { chances_in_a_row + 1 } else { 0 }
      expect chances_in_a_row < 60
    }
  }
}

test "pins that set at once or rise at the end are both visited, and the sky is still covered" {
  pinned = [star_at("Setting", 270, 21), star_at("Rising", 90, 8)]
  visits = checked_plan(Request { ..request_for(plain_setup()), pinned })
  expect pinned.all(star => visits.any(visit => visit.star == star))
  expect visits.size >= 52 and widest_gap(plain_setup(), visits) < 20.0
}

test "an overcast sky gets no tour" {
  clouds = cloud_at(Spot { x: 0.0, y: 0.0 }, 95.0)
  expect plan(request_for(plain_setup(), clouds: clouds)) == []
}

test "any telescope gets a safe tour with every reserved pin" (
  mount: Mount,
  latitude: Latitude,
  dwell: Dwell,
  x: i8,
  first: u8,
) {
  set_time_limit(120s)  // This lifts the limit on steps, so no drawn mount is cut short.
  var setup = Setup { ..plain_setup(), minutes: 20, dwell_seconds: dwell, max_stars: 8 }
  setup.night.latitude = latitude
  ordered = Mount {
    ..mount,
    min_altitude: min(mount.min_altitude, mount.max_altitude),
    max_altitude: max(mount.min_altitude, mount.max_altitude),
    min_turn: min(mount.min_turn, mount.max_turn),
    max_turn: max(mount.min_turn, mount.max_turn),
  }

  setup = Setup { ..setup, mount: ordered, park: Pose { turn: mount.min_turn, altitude: 0 } }
  var clouds = Clouds {}
  clouds.stroke(Brush { radius: 12.0 }, Spot { x: F64(x), y: -60.0 }, Spot { x: 0.0, y: 30.0 })

  stars = invented.stars()
  (from, to) = (Int(first), Int(first) + 12)
  request = Request {
    ..request_for(setup, clouds: clouds),
    pinned: stars[from..to],
    others: stars[to..to + 60],
  }

  visits = checked_plan(request)
  expect visits.size <= 8
  expect prepare(request).pins.all(pin => visits.any(visit => visit.star == pin.star))
}
