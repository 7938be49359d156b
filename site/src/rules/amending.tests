// Setting visits aside, measuring them again and counting them again.
import json
import random
import ./angles { degree }
import ./coverage { sampled_point }
import ./fixtures { plain_setup, real_time, rehearsal }
import ./invented
import ./refusal { Refusal }
import ./run { Amendment, Run }
import ./setup { Setup }
import ./twelve_stars { arcseconds, measured_with }
import ./visit { Visit }

fn amend(edit run: Run, index: Int, amendment: Amendment) {
  run.apply(:amend(index, amendment, run.measured))
}

fn is_toured(run: Run, name: Str) -> Bool { run.tour().visits.any(it => it.star.name == name) }

test "a star that's set aside is toured only while it's pinned" {
  var run = measured_with([none, none])
  run.apply(:mark("Sirius", :pinned, rehearsal))
  amend(edit run, 1, :set_aside)
  expect not run.is_pinned("Sirius") and not is_toured(run, "Sirius")
  run.apply(:mark("Sirius", :pinned, rehearsal))
  expect is_toured(run, "Sirius")
  run.apply(:mark("Sirius", none, rehearsal))
  expect not is_toured(run, "Sirius")
  run.apply(:skip("Sirius", rehearsal))
  amend(edit run, 1, :measure_again)
  expect is_toured(run, "Sirius")
}

test "a star that has left the list is set aside, but not pinned" {
  var run = measured_with([none])
  run.apply(:use_stars(run.stars[1..]))
  amend(edit run, 0, :measure_again)
  expect run.measured[0].is_set_aside and run.marks.is_empty()
}

test "a first visit can count again only once its repeat is set aside" {
  var run = measured_with(List.filled(12, arcseconds(1, 2)))
  amend(edit run, 2, :measure_again)
  run.apply(:measure(run.tour().visits[0], none, rehearsal))
  expect amend(edit run, 2, :count_again) fails Refusal.already_counted
  expect amend(edit run, 2, :measure_again) fails Refusal.already_counted
  amend(edit run, 12, :set_aside)
  expect run.tour().visits == []
  amend(edit run, 2, :count_again)
  expect run.measured[2].counts() and run.measured[12].is_set_aside
}

test "counting the next star again leaves no idle time where its repeat was" {
  var run = measured_with([none])
  amend(edit run, 0, :measure_again)
  run.apply(:use_stars(run.stars[..2]))
  expect run.tour().visits.map(it => it.star.name) == ["Suhail", "Sirius"]
  amend(edit run, 0, :count_again)
  expect run.tour().visits == measured_with([none]).tour().visits[..1]
}

test "the planner goes back to sky that's set aside, with only the room that's left" {
  var run =
    Run(Setup { ..plain_setup(), max_stars: 40, sample_radius: 20 * degree }, invented.stars())
  for visit in run.tour().visits[..12] { run.apply(:measure(visit, none, rehearsal)) }
  for index in 0..12 { amend(edit run, index, :set_aside) }
  visits = run.tour().visits
  expect visits.size == 28
  expect (coverage.measure(run.setup, visits.map(sampled_point))?.percent_sampled else 0) >= 95
}

test "through drawn amendments, the record agrees with a plain list, and the next visit stands" {
  var rng = random.new(each(0..20)), setup = plain_setup()
  limit = [120, 180, 270][rng.below(3)] * degree
  (setup.mount.min_turn, setup.mount.max_turn, setup.max_stars) = (-limit, limit, 4 + rng.below(12))
  var run = Run(setup, invented.stars()[..20]), model = List<Visit>()
  for step in 0..40 {
    (before, offset) = (run.tour(), arcseconds(step, -step))
    if before.visits.first() is some(next) and (model.is_empty() or rng.below(3) == 0) {
      at = real_time(setup, next.departure.second + rng.below(20) - 10)
      run.apply(:measure(next, offset, at))
      model.push(Visit { ..next, offset })
      continue
    }

    index = rng.below(model.size)
    name = copy model[index].star.name
    amendment = [Amendment.offset(offset), :set_aside, :measure_again, :count_again][rng.below(4)]
    others = model[..index] + model[index + 1..]
    if amendment is :measure_again | :count_again
        and others.any(it => it.star.name == name and not it.is_set_aside) {
      expect amend(edit run, index, amendment) fails Refusal.already_counted
    } else {
      amend(edit run, index, amendment)
      match amendment {
        :offset(_) => model[index].offset = offset
        :count_again => model[index].is_set_aside = false
        else => model[index].is_set_aside = true
      }
    }

    after = run.tour()
    expect run.measured == model and after.origin == before.origin
    expect json.decode<Run>(json.encode(run)) == run
    if amendment is :set_aside | :count_again { expect not is_toured(run, name) }
    if before.visits.first() is some(next) and next.star.name != name {
      expect after.visits.first() == next
    }
  }
}
