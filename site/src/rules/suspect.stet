// Picks out a visit that the model fits far worse than the rest, as a wrong star or sign would.

// In arcseconds.
pub type Length = F64 where it >= 0.0

// `index` is a place in the residuals that were judged, which leave out some of the visits.
pub data SuspectResidual { index: Int, residual: F64, median: F64 }

spec fn stands_out(residual: Length, residuals: [Length]) -> Bool {
  not residuals.is_empty() and residual > 5.0 and residual > 4.0 * median(residuals)
}

pub fn find_suspect(residuals: [Length]) -> SuspectResidual? {
  // It's the largest and the earliest in a tie, and there's one just when a residual stands out.
  claim if result is some(found) {
    0 <= found.index < residuals.size
      and stands_out(residuals[found.index], residuals)
      and every i in 0..residuals.size {
        if i < found.index {
          residuals[i] < residuals[found.index]
        } else {
          residuals[i] <= residuals[found.index]
        }
      }
  } else {
    every residual in residuals { not stands_out(residual, residuals) }
  }

  if residuals.is_empty() { return none }
  var index = 0
  for i, residual in residuals {
    if residual > residuals[index] { index = i }
  }

  worst = SuspectResidual { index, residual: residuals[index], median: median(residuals) }
  if worst.residual > 5.0 and worst.residual > 4.0 * worst.median { worst } else { none }
}

fn median(numbers: [Length]) -> F64 {
  require not numbers.is_empty()

  ordered = numbers.sorted()
  (ordered[(ordered.size - 1) / 2] + ordered[ordered.size / 2]) / 2.0
}
