import ../rules/fixtures { toward }

fn miss(azimuth: Int, altitude: Int, across: F64, up: F64) -> Miss {
  Miss { number: 1, place: toward(azimuth, altitude), across, up }
}

fn tip_at(azimuth: Int, across: F64, up: F64) -> (F64, F64) {
  spot = tip(miss(azimuth, 40, across, up), 2)
  (spot.x.round_to(1), spot.y.round_to(1))
}

// North is at the top, and east is on the left.
test "up points to the middle of the chart, and across points counterclockwise" {
  expect tip_at(0, 0.0, 1.0) == (0.0, -38.0)
  expect tip_at(0, 1.0, 0.0) == (-12.0, -50.0)
  expect tip_at(90, 0.0, -2.0) == (-71.0, 0.0)
  expect tip_at(90, 1.0, 0.0) == (-50.0, 12.0)
}

test "the scale suits the longest arrow, and keeps one at the horizon on the chart" {
  expect scale_for([miss(0, 40, 0.0, 0.0)]) == 1
  expect scale_for([miss(0, 40, 0.0, 1.0), miss(0, 40, 3.0, -4.0)]) == 5
  expect scale_for([miss(0, 40, 7200.0, 7200.0)]) == 20_000
  expect scale_for([miss(0, 0, 0.0, -5.0)]) == 20
}
