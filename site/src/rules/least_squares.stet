// Unweighted linear least squares, by the normal equations.

// The unknowns, each times its factor, should add up to the value.
pub data Equation { factors: List<F64>, value: F64 }

// `gain` is the standard error that it would have if the equations' variance were 1. It depends
// only on their factors.
pub data Unknown { value: F64, gain: F64 }

// It's none if some unknown's gain would be over `max_gain`.
pub fn solve(equations: [Equation], count: Size, max_gain: F64) -> List<Unknown>? {
  // Each row is a normal equation's factors, a row of the identity, and that equation's value.
  var rows = List.filled_by(count, i => {
    List.filled_by(count, j => equations.sum(it => it.factors[i] * it.factors[j]))
      + List.filled_by(count, j => if i == j { 1.0 } else { 0.0 })
      + [equations.sum(it => it.factors[i] * it.value)]
  })

  // Gauss-Jordan elimination turns the identity into the inverse, and the values into the answer.
  for i in 0..count {
    // This unknown's gain is at least 1/√pivot, so a tiny pivot is never divided by.
    pivot = rows[i][i]
    if pivot * max_gain * max_gain < 1.0 { return none }
    scaled = rows[i].map(cell => cell / pivot)
    for edit row in rows {
      multiple = row[i]
      for j, cell in scaled { row[j] -= multiple * cell }
    }

    rows[i] = scaled
  }

  unknowns = List.filled_by(count, i => Unknown {
    value: rows[i][2 * count],
    gain: rows[i][count + i].sqrt(),
  })

  if unknowns.all(unknown => unknown.gain <= max_gain) { unknowns } else { none }
}

// The part of the value that the unknowns don't account for.
pub fn Equation.remainder(self, unknowns: [Unknown]) -> F64 {
  var rest = @value
  for i, unknown in unknowns { rest -= @factors[i] * unknown.value }
  rest
}
