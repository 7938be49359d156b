// Go next, as a change to the run. Finding its visit is tested in straight_visit.tests.
import json
import random
import ./angles { degree }
import ./clouds { Clouds }
import ./fit { fit }
import ./fixtures { plain_setup, real_time, rehearsal, star_at }
import ./invented
import ./refusal { Refusal }
import ./run { Run }
import ./setup { Setup }
import ./straight_visit { straight_visit }
import ./twelve_stars { arcseconds, measured_with, twelve_stars }
import ./visit { Fix }

fn names(run: Run) -> List<Text> { run.tour().visits.map(visit => visit.star.name) }

// Sirius is left 203 seconds into the run.
test "the plan starts from the real time just when a live run has fallen behind" {
  for (real, start) in [(-1, 203), (0, 203), (203, 203), (204, 204), (3000, 3000), (3600, 203)] {
    var run = measured_with([none, none])
    run.apply(:go_next("Regulus", real_time(run.setup, real)))
    expect run.now == start and names(run)[0] == "Regulus"
  }
}

test "a star that's already next is timed afresh" {
  var run = measured_with([none, none])
  planned = run.tour().visits[0]
  run.apply(:go_next("Procyon", real_time(run.setup, 213)))
  expect planned.star.name == "Procyon" and names(run)[0] == "Procyon"
  expect run.tour().visits[0].arrival.second == planned.arrival.second + 10
}

test "a star that's being waited for is refused, and keeps its place" {
  var run = Run(plain_setup(), [star_at("Rising", 90, 12)])
  before = copy run
  expect run.apply(:go_next("Rising", real_time(run.setup, 60))) fails Refusal.out_of_view
  expect run == before and names(run) == ["Rising"]
}

test "a late press that's refused leaves the skip and the plan's start as they were" {
  var run = measured_with([none, none])
  run.apply(:skip("Regulus", rehearsal))
  (before, late) = (copy run, real_time(run.setup, 3590))
  expect run.apply(:go_next("Regulus", late)) fails Refusal.ends_after_run
  expect run.apply(:go_next("Sirius", late)) fails Refusal.star_is_counted
  expect run.apply(:go_next("Vega", late)) fails Refusal.not_listed
  expect run == before
}

test "a visit that's set aside still takes up room" {
  var run = measured_with([none, none])
  run.apply(:set_up(Setup { ..run.setup, max_stars: each(1, 2) }, run.setup))
  run.apply(:amend(0, :set_aside, run.measured))
  expect run.apply(:go_next("Suhail", rehearsal)) fails Refusal.record_is_full
}

test "afterward the star has an ordinary pin, which a new list is free to move" {
  var chosen = twelve_stars(), pinned = twelve_stars()
  chosen.apply(:go_next("Spica", rehearsal))
  pinned.apply(:mark("Spica", :pinned, rehearsal))
  chosen.apply(:use_stars(chosen.stars))
  pinned.apply(:use_stars(pinned.stars))
  expect chosen == pinned and names(chosen)[0] != "Spica"
}

test "in drawn runs, Go next puts its star first or changes nothing, and leaves the record alone" {
  var rng = random.new(each(0..20)), setup = plain_setup(), clouds = Clouds {}
  limit = [120, 180, 270][rng.below(3)] * degree
  (setup.mount.min_turn, setup.mount.max_turn, setup.max_stars) = (-limit, limit, 4 + rng.below(16))
  for _ in 0..rng.below(2000) { clouds.cells.add((rng.below(90) - 45, rng.below(90) - 45)) }
  var run = Run(setup, invented.stars()[..40]), accepted = 0
  run.apply(:paint(clouds, rehearsal))
  for step in 0..40 {
    (star, late) = (copy run.stars[rng.below(40)], rng.below(120) - 60)
    if rng.below(4) == 0 { run.apply(:skip(star.name, rehearsal)) }
    before = copy run
    tour = before.tour()
    from = Fix { ..tour.origin, second: before.now + max(late, 0) }
    if from.second >= setup.seconds() { break }
    is_allowed = not run.has_counted(star.name) and run.measured.size < setup.max_stars
    expected = (some(straight_visit(tour.conditions, from, star)) catch _ { none })

    run.apply(:go_next(star.name, real_time(run.setup, run.now + late))) catch _ {
      expect run == before and (expected is none or not is_allowed)
      continue
    }

    accepted += 1
    var marks = copy before.marks
    marks[star.name] = :pinned
    expect is_allowed and run.tour().visits.first() == expected and run.tour().origin == from
    expect run.marks == marks and run.measured == before.measured
    expect fit(run.measured) == fit(before.measured)
    expect json.decode<Run>(json.encode(run)) == run

    run.apply(:measure(run.tour().visits[0], arcseconds(step, -step), rehearsal))
    if rng.below(3) == 0 {
      run.apply(:amend(run.measured.size - 1, :set_aside, run.measured))
    }
  }

  expect accepted > 0
}
