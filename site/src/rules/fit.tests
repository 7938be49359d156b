import random
import ./angles { degree }
import ./fixtures { pose, star_at }
import ./mount { Pose }
import ./offset { Offset }
import ./twelve_stars { KnownStar, arcseconds, good_offsets, measured_with }
import ./visit { Fix }

fn fitted(record: [Visit]) -> Fit {
  :fitted(found) = fit(record) else panic("there should be a fit")
  found
}

fn terms(found: Fit) -> List<(F64, F64)> {
  found.estimates.map(it => (it.value.round_to(1), it.error.round_to(1)))
}

fn before_and_after(found: Fit) -> (F64, F64) {
  (found.before.round_to(1), found.after.round_to(1))
}

// It departs from somewhere else, which the fit has to ignore.
fn visit_at(place: Pose, offset: Offset?) -> Visit {
  (arrival, departure) = (Fix { second: 0, pose: place }, Fix { second: 1, pose: pose(0, 45) })
  Visit { star: star_at("Star", 0, 45), arrival, departure, offset }
}

test "the twelve stars give their known terms" {
  record = measured_with(good_offsets()).measured
  expect record.map(it => it.arrival.pose.direction())
    == KnownStar.all.map(it => Direction { azimuth: it.azimuth, altitude: it.altitude })
  expect fit([]) == :too_few(10) and fit(record[..9]) == :too_few(1)
  expect before_and_after(fitted(record[..10])) == (36.9, 0.8)
  expect before_and_after(fitted(record)) == (38.9, 1.0)
  expect terms(fitted(record))
    == [(45.9, 4.6), (-24.0, 0.9), (7.2, 6.8), (-4.4, 5.5), (12.4, 0.3), (-8.3, 0.3), (18.3, 1.3)]
}

test "stars at one altitude or in one spot settle nothing, but a narrow wedge of sky does" {
  offset = arcseconds(each(0, 3600), 1)
  expect fit(List.filled_by(each(10, 200), i => visit_at(pose(i * 36 % 360, 50), offset)))
    == :unsettled
  expect fit(List.filled(10, visit_at(pose(20, 50), offset))) == :unsettled
  expect fit(List.filled_by(10, i => visit_at(pose(i * 7 % 30, 40 + 3 * i), offset))) is :fitted(_)
}

// The two formulas, written out apart from the code that's tested.
fn model(values: [F64], place: Pose) -> (F64, F64) {
  [ia, ie, ca, npae, an, aw, tf] = values else panic("there are seven terms")
  (a, e) = ((F64(place.turn) / 1000.0).to_radians(), (F64(place.altitude) / 1000.0).to_radians())
  across = ia * e.cos() + ca + npae * e.sin() + an * a.sin() * e.sin() + aw * a.cos() * e.sin()
  (across, ie + an * a.cos() - aw * a.sin() + tf * e.cos())
}

fn plain_residual(values: [F64], visit: Visit) -> F64? {
  (offset, (across, up)) = (try visit.offset, model(values, visit.arrival.pose))
  (F64(offset.across) / 10.0 - across).hypot(F64(offset.up) / 10.0 - up)
}

fn plain_squares(values: [F64], record: [Visit]) -> F64 {
  record.filter_map(visit => plain_residual(values, visit)).sum(it => it * it)
}

test "in drawn records, the residuals are the formulas', and no nearby terms leave less" (
  seed: u16,
) {
  var rng = random.new(seed), record = List<Visit>()
  for index in 0..15 + rng.below(186) {
    place = Pose { turn: rng.below(1440 * degree) - 720 * degree, altitude: rng.below(89 * degree) }
    offset = Offset { across: rng.below(72_001) - 36_000, up: rng.below(72_001) - 36_000 }
    record.push(visit_at(place, if index % 7 == 1 { none } else { offset }))
  }

  outcome = fit(record)
  values = fitted(record).estimates.map(it => it.value)
  for index, visit in record {
    expected = plain_residual(values, visit) else -1.0
    expect (outcome.residual_of(index + 1) else -1.0).is_near(expected, 0.0001)
  }

  for i in 0..7 {
    for nudge in [-0.01, 0.01] {
      var nearby = copy values
      nearby[i] += nudge
      expect plain_squares(nearby, record) > plain_squares(values, record)
    }
  }
}
