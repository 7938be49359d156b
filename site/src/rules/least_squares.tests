fn line_through(points: [(F64, F64)], max_gain: F64) -> List<(F64, F64)>? {
  equations = points.map(((x, y)) => Equation { factors: [1.0, x], value: y })
  (try solve(equations, 2, max_gain)).map(it => (it.value.round_to(3), it.gain.round_to(3)))
}

// The gains of the intercept and the slope are √(5/6) and √(1/2).
test "a line is fitted to three points, unless either gain is over the limit" {
  points = [(0.0, 1.0), (1.0, 2.0), (2.0, 6.0)]
  expect line_through(points, 0.92) == [(0.5, 0.913), (2.5, 0.707)]
  expect line_through(points, 0.91) is none
}

test "no line is fitted to points that are all at one x, or to none" {
  expect line_through([(0.1, 1.0), (0.1, 2.0), (0.1, 6.0)], 1000.0) is none
  expect line_through([], 1000.0) is none
}
