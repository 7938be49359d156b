import random
import ./angles { degree, half_turn }
import ./clouds { Clouds }
import ./fixtures { cloud_toward, plain_setup, pose, star_at, toward }
import ./mount { Mount }
import ./setup { Obstruction, Setup }

fn from_park(setup: Setup, star: Star, clouds: Clouds = Clouds {}) -> Visit {
  straight_visit(Conditions(setup, clouds), Fix { second: 0, pose: setup.park }, star)
}

fn with_cable(from: Int, to: Int, parked_at: Int) -> Setup {
  Setup {
    ..plain_setup(),
    mount: Mount { ..plain_setup().mount, min_turn: from * degree, max_turn: to * degree },
    park: pose(parked_at, 50),
  }
}

// It's 30° down from the parked position, at 1° a second, and then there are 5 seconds to settle.
test "the visit begins as soon as the slower motor and settling allow" {
  visit = from_park(plain_setup(), star_at("Ahead", 20, 50))
  expect (visit.arrival.second, visit.departure.second) == (35, 80)
}

test "a visit may end in the run's last second, and no later" {
  star = star_at("Ahead", 20, 50)
  setup = Setup { ..plain_setup(), minutes: 2, dwell_seconds: 85 }
  expect from_park(setup, star).departure.second == 120
  expect from_park(Setup { ..setup, dwell_seconds: 86 }, star) fails Refusal.ends_after_run
}

test "the telescope goes the long way just when the shorter would pass a cable limit" {
  for (limit, parked_at, azimuth, turn) in [
    (290, 250, 280, 280),
    (270, 250, 280, -80),
    (270, -250, 80, 80),
    (720, 700, 20, 380),
  ] {
    visit = from_park(with_cable(-limit, limit, parked_at), star_at("Star", azimuth, 50))
    expect (visit.arrival.pose.turn - turn * degree).abs() < 2 * degree
  }
}

// This star crosses north, from east to west, after about 180 seconds.
test "a star that would cross the cable's limit while it's followed is met the long way, if at all" {
  star = star_at("Crossing", 1, 50)
  setup = Setup { ..with_cable(0, 370, 10), dwell_seconds: 300 }
  expect from_park(setup, star).arrival.pose.turn > 359 * degree
  expect from_park(
    Setup { ..with_cable(0, 300, 10), dwell_seconds: 300 },
    star,
  ) fails Refusal.cable_too_short
}

test "a star that's out of view at any time in that visit is refused, and isn't waited for" {
  var setup = Setup { ..plain_setup(), dwell_seconds: 300 }
  setup.obstructions = [Obstruction { from: 200 * degree, to: 240 * degree, height: 35 * degree }]
  clouds = cloud_toward(toward(20, 47), 5.0)
  for star in [
    star_at("Rising", 90, 19),
    star_at("Setting", 270, 21),
    star_at("Too high", 0, 88),
    star_at("Behind the ridge", 220, 30),
    star_at("Behind cloud", 20, 47),
  ] {
    expect from_park(setup, star, clouds: clouds) fails Refusal.out_of_view
  }
}

// The first visit that the motors allow, on a mount whose cable has no limits.
fn first_visit(conditions: Conditions, from: Fix, star: Star, near: Turn) -> Visit? {
  var free = copy conditions.setup
  (free.mount.min_turn, free.mount.max_turn) = (-2 * full_turn, 2 * full_turn)
  uncabled = Conditions(free, Clouds {})
  for second in from.second..free.seconds() {
    visit = try uncabled.visit_at(star, second, near)
    if from.can_reach(visit.arrival, free.mount) { return visit }
  }

  none
}

// The first visit by the shorter way, or by the long way if the cable allows only that. It's none
// if the cable allows neither, or the star is out of view during that visit.
fn expected_visit(conditions: Conditions, from: Fix, star: Star) -> Visit? {
  shorter = try first_visit(conditions, from, star, from.pose.turn)
  for laps in [0, -1, 1] {
    near = Turn.of(shorter.arrival.pose.turn + laps * full_turn) else continue
    visit = if laps == 0 {
      shorter
    } else {
      first_visit(conditions, from, star, near) else continue
    }

    turns = List.filled_by(conditions.setup.dwell_seconds + 1, i => {
      visit.turn_at(conditions.sky, visit.arrival.second + i)
    })

    if turns.all(turn => conditions.setup.mount.cable_allows(turn)) {
      return if visit.is_safe(conditions) { visit } else { none }
    }
  }

  none
}

test "for drawn mounts and stars, the visit is the first that a plain search finds" {
  var rng = random.new(1), shorter = 0, longer = 0, refused = 0
  for _ in 0..1500 {
    limit = [120, 180, 200, 270][rng.below(4)]
    var setup = with_cable(-limit, limit, rng.below(2 * limit + 1) - limit)
    (setup.dwell_seconds, setup.mount.settle_seconds) = (1 + rng.below(200), rng.below(10))
    setup.mount.azimuth_speed = degree / 4 + rng.below(4 * degree)
    setup.mount.altitude_speed = degree / 4 + rng.below(4 * degree)
    conditions = Conditions(setup, Clouds {})
    from = Fix { second: rng.below(3600), pose: setup.park }
    star = star_at("Star", rng.below(360), 10 + rng.below(81))
    if expected_visit(conditions, from, star) is some(visit) {
      expect straight_visit(conditions, from, star) == visit
      is_longer = (visit.arrival.pose.turn - from.pose.turn).abs() > half_turn
      if is_longer { longer += 1 } else { shorter += 1 }
    } else {
      expect straight_visit(conditions, from, star) fails _
      refused += 1
    }
  }

  expect shorter > 100 and longer > 100 and refused > 100
}
