import random
import time
import ./angles { degree, half_turn }
import ./coverage
import ./fixtures { cloud_over, plain_setup, real_time, rehearsal }
import ./invented
import ./sky { Latitude }

fn run_with_measured(count: Int) -> Run {
  var run = Run(plain_setup(), invented.stars())
  for visit in run.tour().visits[..count] { run.apply(:measure(visit, none, rehearsal)) }
  run
}

test "measuring records only the next star, and leaves the rest of the tour as it was" {
  var run = Run(plain_setup(), invented.stars())
  planned = run.tour().visits
  for i in 0..3 { run.apply(:measure(planned[i], none, rehearsal)) }
  for i in [2, 7] {
    expect run.apply(:measure(planned[i], none, rehearsal)) fails Refusal.tour_is_newer
  }

  expect run.measured == planned[..3] and run.tour().visits == planned[3..]
  expect run.now == planned[2].departure.second
}

test "pinning a star that's already on the tour changes nothing" {
  var run = Run(plain_setup(), invented.stars())
  planned = run.tour().visits
  run.apply(:mark(planned[9].star.name, :pinned, rehearsal))
  expect run.tour().visits == planned
}

test "a setup that contradicts what's been measured is refused" {
  var run = run_with_measured(40)
  var moved = plain_setup(), tight = plain_setup()
  moved.night.latitude = 10.0
  (tight.mount.min_turn, tight.mount.max_turn) = (-degree, degree)
  expect run.apply(:set_up(moved, run.setup)) fails Refusal.night_has_begun
  expect run.apply(:set_up(tight, run.setup)) fails Refusal.beyond_cable
  expect run.apply(
    :set_up(Setup { ..plain_setup(), minutes: 10 }, run.setup)
  ) fails Refusal.time_has_passed
}

test "a run reads back as it was saved" {
  var run = run_with_measured(5)
  run.apply(:paint(cloud_over(run.tour().visits[0]), rehearsal))
  expect json.decode<Run>(json.encode(run)) == run
}

test "a run reads back whatever its stars are called, and whatever its site and date" (
  stars: List<Star>,
  latitude: Latitude,
  day: time.Date,
) {
  var setup = Setup { ..plain_setup(), minutes: 5 }
  (setup.night.latitude, setup.night.start) = (latitude, day.start_of_day())

  // The list's reader refuses a magnitude that isn't finite.
  var run = Run(setup, stars.filter(star => (star.magnitude else 0.0).is_finite()))
  for visit in run.tour().visits { run.apply(:measure(visit, none, setup.night.start)) }
  expect json.decode<Run>(json.encode(run)) == run
}

type Step =
  | measure(late: i8)
  | pin(u8, late: i8)
  | skip(late: i8)
  | catch_up(late: u8)
  | go_next(u8, late: i8)
  | cloud(u8, late: i8)
  | clear_sky(late: i8)
  | wait(u8, late: i8)
  | shorten_cable(u8)
  | amend(u8, Amendment)

fn change_for(run: Run, step: Step) -> Change? {
  visits = run.tour().visits
  match step {
    :measure(late) => :measure(try visits.first(), none, real_time(run.setup, run.now + late))
    :pin(n, late) => :mark(run.stars[n].name, :pinned, real_time(run.setup, run.now + late))
    :skip(late) => :skip((try visits.first()).star.name, real_time(run.setup, run.now + late))
    :catch_up(late) => :catch_up(real_time(run.setup, run.now + late))
    :go_next(n, late) => :go_next(run.stars[n].name, real_time(run.setup, run.now + late))
    :cloud(n, late) => {
      :paint(
        cloud_over(try (run.measured + visits).get(n % 8)),
        real_time(run.setup, run.now + late),
      )
    }
    :clear_sky(late) => :erase(run.clouds, real_time(run.setup, run.now + late))
    :wait(seconds, late) => :wait_until(run.now + seconds, real_time(run.setup, run.now + late))
    :amend(_, _) if run.measured.is_empty() => none
    :amend(n, amendment) => :amend(n % run.measured.size, amendment, run.measured)
    :shorten_cable(limit) => {
      var setup = run.setup
      (setup.mount.min_turn, setup.mount.max_turn) = (-degree * limit, degree * limit)
      :set_up(setup, run.setup)
    }
  }
}

test "whatever happens, all that's proposed is safe, and the record stays in order of time" (
  steps: List<Step>,
) {
  set_time_limit(120s)  // This lifts the limit on steps, so no drawn run is cut short.
  var run = Run(Setup { ..plain_setup(), minutes: 12 }, invented.stars()[..256])
  for step in steps[..min(steps.size, 10)] {
    run.apply(change_for(run, step) else continue) catch refusal {
      expect refusal is :beyond_cable | :already_counted or step is :go_next(_, _)
    }

    expect run.tour().visits == run.proposed
    expect json.decode<Run>(json.encode(run)) == run
    whole = run.measured + run.tour().visits
    counted = whole.filter(visit => not visit.is_set_aside)
    expect Set.of(counted.map(visit => visit.star.name)).size == counted.size
    for i in 1..whole.size {
      expect whole[i - 1].departure.can_reach(whole[i].arrival, run.setup.mount)
    }
  }
}

test "a run that's three seconds late at every star keeps each next star, and covers the sky" {
  var run = run_with_measured(0)
  while run.tour().visits is [first, second, ..] {
    run.apply(:measure(first, none, real_time(run.setup, first.departure.second + 3)))
    if second.departure.second + 10 > run.setup.seconds() { break }
    expect run.tour().visits.first()?.star == second.star
  }

  expect run.measured.size >= 50
  expect (coverage.measure(run.setup, run.measured.map(sampled_point))?.percent_sampled else 0)
    >= 95
}

// The winding of a visit that begins in the very second that the telescope gets to the star.
fn going_straight_to(tour: Tour, star: Star, near: Int) -> Int? {
  (conditions, from) = (tour.conditions, tour.origin)
  for second in from.second..conditions.setup.seconds() {
    visit = conditions.visit_at(star, second, near) else continue
    slew = conditions.setup.mount.slew_seconds(from.pose, visit.arrival.pose)
    if from.second + slew == second and visit.is_safe(conditions) { return visit.arrival.pose.turn }
  }

  none
}

test "however a live run catches up or waits, its next star stays next if it can, and keeps its winding" {
  waits = each(false, true)
  var rng = random.new(each(0..60)), setup = plain_setup(), clouds = Clouds {}
  setup.night.latitude = 140.0 * rng.float() - 70.0
  setup.dwell_seconds = 1 + rng.below(300)
  limit = [120, 180, 200, 270][rng.below(4)] * degree
  (setup.mount.min_turn, setup.mount.max_turn) = (-limit, limit)
  for _ in 0..rng.below(12_000) { clouds.cells.add((rng.below(90) - 45, rng.below(90) - 45)) }
  var run = Run(setup, invented.stars()[..60])
  run.apply(:paint(clouds, rehearsal))
  for _ in 0..3 {
    run.apply(:mark(run.stars[rng.below(60)].name, :pinned, rehearsal))
  }

  while run.tour().visits is [first, second, ..] {
    late = 1 + rng.below([5, 60, 600, 1800][rng.below(4)])
    (change, next) = match rng.below(3) {
      0 => (
        Change.measure(first, none, real_time(run.setup, first.departure.second + late)),
        second,
      )
      1 => (Change.skip(first.star.name, real_time(run.setup, run.now + late)), second)
      _ if waits => (Change.wait_until(run.now + late, real_time(run.setup, run.now)), first)
      else => (Change.catch_up(real_time(run.setup, run.now + late)), first)
    }

    if first.departure.second + late >= setup.seconds() { break }
    run.apply(change)
    tour = run.tour()
    expect tour.visits == run.proposed
    turn = next.arrival.pose.turn
    is_on_the_way =
      going_straight_to(tour, next.star, turn) is some(it) and (it - turn).abs() < half_turn
    if is_on_the_way or tour.origin.can_reach(next.arrival, setup.mount) {
      expect tour.visits.first()?.star == next.star
      expect (tour.visits[0].arrival.pose.turn - turn).abs() < half_turn
    } else if going_straight_to(tour, next.star, tour.origin.pose.turn) is not none {
      expect tour.visits.first()?.star == next.star
    }
  }
}

// The first visit after a change, and the first of a tour that's planned with none to keep.
fn kept_and_fresh(before: Run, change: Change) -> (Visit?, Visit?) {
  var run = copy before
  run.apply(change)
  expect run.tour().visits == run.proposed
  kept = copy run.proposed.first()
  run.proposed = before.proposed
  (kept, plan(run.request()).first())
}

test "cloud, pins and a wait keep the next star in a live run, and plan afresh outside one" {
  var run = Run(Setup { ..plain_setup(), minutes: 20 }, invented.stars()[..100])
  run.apply(:paint(cloud_over(run.tour().visits[5]), rehearsal))
  run.apply(:measure(run.tour().visits[0], none, rehearsal))
  visits = run.tour().visits
  second = each(-1, 0, 1199, 1200)
  (at, is_live) = (real_time(run.setup, second), 0 <= second < 1200)
  var changes: List<Change> = [:erase(run.clouds, at), :wait_until(run.now + 60, at)]
  for visit in visits[4..] { changes.push(:paint(cloud_over(visit), at)) }
  for star in run.stars[..12] { changes.push(:mark(star.name, :pinned, at)) }

  var swaps = 0
  for change in changes {
    (kept, fresh) = kept_and_fresh(run, change)
    if is_live { expect kept?.star == visits[0].star } else { expect kept == fresh }
    if fresh?.star != visits[0].star { swaps += 1 }
  }

  expect swaps > 0
  (kept, fresh) = kept_and_fresh(run, :paint(cloud_over(visits[0]), at))
  expect kept == fresh and kept?.star != visits[0].star
}

test "a new start forgets the time that was spent waiting" {
  var run = run_with_measured(0), later = plain_setup()
  later.night.start += 1h
  run.apply(:wait_until(600, rehearsal))
  run.apply(:set_up(later, run.setup))
  expect run.now == 0
}

test "a run that's out of time or out of room proposes nothing" {
  var late = run_with_measured(3), full = run_with_measured(3)
  late.apply(:wait_until(9000, rehearsal))
  full.apply(:set_up(Setup { ..plain_setup(), max_stars: 1 }, full.setup))
  expect late.now == 3600 and late.tour().visits == []
  expect full.measured.size == 3 and full.tour().visits == []
}

test "a replan halfway through goes to the sky that hasn't been measured" {
  var run = run_with_measured(28)
  run.apply(:wait_until(run.now + 120, rehearsal))
  samples = (run.measured + run.tour().visits).map(sampled_point)
  expect (coverage.measure(run.setup, samples)?.percent_sampled else 0) >= 95
}

test "the planner leaves room for the visits that are set aside" {
  var run = run_with_measured(3)
  run.apply(:set_up(Setup { ..plain_setup(), max_stars: 6 }, run.setup))
  run.apply(:amend(0, :measure_again, run.measured))
  expect run.proposed.size == 3 and run.proposed.any(visit => visit.star == run.measured[0].star)
}

// The next three change a field directly, so that the planner gets no chance to put things right.
test "the tour stops at the limit of stars, however many are proposed" {
  var run = run_with_measured(2)
  planned = run.tour().visits
  for (limit, room) in [(5, 3), (3, 1), (2, 0), (1, 0)] {
    run.setup.max_stars = limit
    expect run.tour().visits == planned[..room]
  }
}

test "a skipped star is left off the tour, even if it's proposed" {
  var run = run_with_measured(0)
  planned = run.tour().visits
  run.marks[planned[0].star.name] = :skipped
  expect run.tour().visits == planned[1..]
}

test "a proposed star is left off the tour if the list lacks it, or has it somewhere else" {
  var run = run_with_measured(0)
  planned = run.tour().visits
  run.stars = planned[1..].map(visit => visit.star)
  run.stars[0].dec += 0.001
  expect run.tour().visits == planned[2..]
}

// Saves a run with another record in place of its own, as a hand or another version might.
fn reads_back_with(run: Run, record: List<Visit>) -> Bool {
  saved = json.encode(run).replace(json.encode(run.measured), json.encode(record))
  json.try_decode<Run>(saved) is not none
}

test "a saved record is refused if a visit doesn't arrive before it departs" {
  run = run_with_measured(5)
  expect reads_back_with(run, run.measured)
  var backward = copy run.measured
  (backward[0].arrival.second, backward[0].departure.second) = (3000, 0)
  expect not reads_back_with(run, backward)
  for i in 0..5 {
    var instant = copy run.measured
    instant[i].arrival.second = instant[i].departure.second
    expect not reads_back_with(run, instant)
  }
}

test "a saved record is refused if it's out of order, repeats a star or is ahead of the clock" {
  run = run_with_measured(3)
  (first, second, third) = (run.measured[0], run.measured[1], run.measured[2])
  expect reads_back_with(run, [first, third])
  expect not reads_back_with(run, [second, first, third])
  expect not reads_back_with(run, [first, second, Visit { ..third, star: first.star }])
  expect not reads_back_with(run, [first, second, third, run.tour().visits[0]])
}

test "a version is restored only over the run that was shown, and never reorders the record" {
  (earlier, later) = (run_with_measured(1), run_with_measured(2))
  var run = copy later, other = run_with_measured(0)
  other.apply(:mark(later.measured[0].star.name, :skipped, rehearsal))
  other.apply(:measure(other.tour().visits[0], none, rehearsal))
  expect not run.restore(other, later) and not run.restore(earlier, other) and run == later
  expect run.restore(earlier, later) and run == earlier
  expect run.restore(later, earlier) and run == later
}
