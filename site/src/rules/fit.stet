// Fits a model of the telescope's aiming error to the counted visits' offsets.
import ./angles { Direction, in_degrees }
import ./least_squares { Equation, solve }
import ./offset { in_arcseconds }
import ./suspect { Length, find_suspect }
import ./visit { Visit }

const offsets_needed = 10

// The places can't settle a term whose standard error would be over this many times the scatter.
const max_gain = 1000.0

pub table Term | label: Str | meaning: Str {
  ia           | "IA"       | "Zero point of azimuth"
  ie           | "IE"       | "Zero point of altitude"
  ca           | "CA"       | "Optical axis not square to the altitude axis"
  npae         | "NPAE"     | "Altitude axis not square to the azimuth axis"
  an           | "AN"       | "Azimuth axis tilted north or south"
  aw           | "AW"       | "Azimuth axis tilted east or west"
  tf           | "TF"       | "Sag of the tube"
}

// How far one arcsecond of this term moves a star across, and up.
fn Term.effect(self, place: Direction) -> (F64, F64) {
  azimuth = in_degrees(place.azimuth).to_radians()
  altitude = in_degrees(place.altitude).to_radians()
  match self {
    :ia => (altitude.cos(), 0.0)
    :ie => (0.0, 1.0)
    :ca => (1.0, 0.0)
    :npae => (altitude.sin(), 0.0)
    :an => (azimuth.sin() * altitude.sin(), azimuth.cos())
    :aw => (azimuth.cos() * altitude.sin(), -azimuth.sin())
    :tf => (0.0, altitude.cos())
  }
}

// How far the aim was off at the visit with this number, in arcseconds. It's either the visit's
// offset, or the residual that the model leaves of that.
pub data Miss { key number: Int, place: Direction, across: F64, up: F64 }

// It's rounded far below a tenth, so that the arithmetic's own noise doesn't break a tie.
pub fn Miss.length(self) -> Length { @across.hypot(@up).round_to(6) }

pub data Estimate { key term: Term, value: F64, error: F64 }

pub data SuspectVisit { number: Int, residual: F64, median: F64 }

// `before` and `after` are the root mean squares of the offsets and of the residuals.
pub data Fit {
  estimates: List<Estimate>,
  residuals: List<Miss>,
  before: F64,
  after: F64,
  suspect: SuspectVisit?,
}

pub type Outcome = too_few(needed: Int) | unsettled | fitted(Fit)

spec fn is_fitted(visit: Visit) -> Bool { not visit.is_set_aside and visit.offset is not none }

pub fn fit(record: [Visit]) -> Outcome {
  spec count = record.count(is_fitted)
  claim if result is :too_few(needed) { count < 10 and needed == 10 - count } else { count >= 10 }

  // Just the counted visits that have offsets get residuals.
  claim if result is :fitted(found) {
    found.residuals.size == count and every index in 0..record.size {
      is_fitted(record[index]) == any residual in found.residuals { residual.number == index + 1 }
    }
  }

  fit_to(offsets_in(record))
}

spec fn Miss.is_offset_of(self, visit: Visit) -> Bool {
  not visit.is_set_aside
    and visit.offset is some(offset)
    and @place == visit.arrival.pose.direction()
    and identical((@across, @up), (in_arcseconds(offset.across), in_arcseconds(offset.up)))
}

// This is all that the fit sees of the record: each counted visit's offset, once and in order.
fn offsets_in(record: [Visit]) -> List<Miss> {
  claim result.size == record.count(is_fitted)
  claim every miss in result {
    1 <= miss.number <= record.size and miss.is_offset_of(record[miss.number - 1])
  }

  claim every index in 0..record.size {
    if is_fitted(record[index]) {
      any miss in result { miss.number == index + 1 }
    }
  }

  claim every i in 1..result.size { result[i - 1].number < result[i].number }

  var found = List<Miss>()
  for index, visit in record {
    if visit.is_set_aside { continue }
    offset = visit.offset else continue
    found.push(Miss {
      number: index + 1,
      place: visit.arrival.pose.direction(),
      across: in_arcseconds(offset.across),
      up: in_arcseconds(offset.up),
    })
  }

  found
}

fn fit_to(offsets: [Miss]) -> Outcome {
  if offsets.size < offsets_needed { return :too_few(offsets_needed - offsets.size) }
  equations = offsets.flat_map(offset => [offset.across_equation(), offset.up_equation()])
  unknowns = solve(equations, Term.all.size, max_gain) else return :unsettled
  residuals = offsets.map(offset => Miss {
    ..offset,
    across: offset.across_equation().remainder(unknowns),
    up: offset.up_equation().remainder(unknowns),
  })

  scatter = (sum_of_squares(residuals) / F64(2 * offsets.size - Term.all.size)).sqrt()
  estimates = Term.all.map(term => {
    unknown = unknowns[Int(term)]
    Estimate { term, value: unknown.value, error: unknown.gain * scatter }
  })

  :fitted(Fit {
    estimates,
    residuals,
    before: root_mean_square(offsets),
    after: root_mean_square(residuals),
    suspect: suspect_among(residuals),
  })
}

fn suspect_among(residuals: [Miss]) -> SuspectVisit? {
  found = try find_suspect(residuals.map(residual => residual.length()))
  number = residuals[found.index].number
  SuspectVisit { number, residual: found.residual, median: found.median }
}

fn Miss.across_equation(self) -> Equation {
  Equation { factors: Term.all.map(term => term.effect(@place).0), value: @across }
}

fn Miss.up_equation(self) -> Equation {
  Equation { factors: Term.all.map(term => term.effect(@place).1), value: @up }
}

fn sum_of_squares(misses: [Miss]) -> F64 { misses.sum(it => it.across * it.across + it.up * it.up) }

fn root_mean_square(misses: [Miss]) -> F64 { (sum_of_squares(misses) / F64(misses.size)).sqrt() }

pub fn Outcome.residual_of(self, number: Int) -> F64? {
  :fitted(found) = self else return none
  (try found.residuals.first_where(residual => residual.number == number)).length()
}

pub fn Outcome.suspect_number(self) -> Int? {
  :fitted(found) = self else return none
  found.suspect?.number
}
