// Picks out a visit that the model fits far worse than the rest, as a wrong star or sign would.

// `index` is a place in the residuals that were judged.
pub data Suspect { index: Int, residual: F64, median: F64 }

pub fn find_suspect(residuals: [F64]) -> Suspect? {
  if residuals.is_empty() { return none }
  var index = 0
  for i, residual in residuals {
    if residual > residuals[index] { index = i }
  }

  worst = Suspect { index, residual: residuals[index], median: median(residuals) }
  if worst.residual > 5.0 and worst.residual > 4.0 * worst.median { worst } else { none }
}

fn median(numbers: [F64]) -> F64 {
  require not numbers.is_empty()

  ordered = numbers.sorted()
  (ordered[(ordered.size - 1) / 2] + ordered[ordered.size / 2]) / 2.0
}
