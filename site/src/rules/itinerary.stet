// The whole run as a numbered list: the measured stars, and then the planned ones.
import ./angles { half_turn }
import ./mount { Pose }
import ./run { Run }
import ./tour { Tour }
import ./visit { Visit }

// `from` is where the slew begins. That isn't recorded for the first star measured.
pub data Stop {
  name: Text,
  key number: Int,
  from: Pose?,
  visit: Visit,
  is_measured: Bool,
  is_pinned: Bool,
}

pub fn stops(run: Run, tour: Tour) -> List<Stop> {
  spec all = run.measured + tour.visits
  claim result.size == all.size
  claim every i in 0..all.size {
    identical(result[i].visit, all[i]) and result[i].number == i + 1
  }

  // A planned star is never shown as measured, and "the long way" is judged from the right place.
  claim every i in 0..all.size { result[i].is_measured == (i < run.measured.size) }
  claim every i in 1..all.size { result[i].from == all[i - 1].departure.pose }
  claim if run.measured.is_empty() and all.size > 0 { result[0].from == tour.origin.pose }

  visits = run.measured + tour.visits
  start: Pose? = if run.measured.is_empty() { tour.origin.pose } else { none }
  List.filled_by(visits.size, i => Stop {
    name: visits[i].star.name,
    number: i + 1,
    from: if i == 0 { start } else { visits[i - 1].departure.pose },
    visit: visits[i],
    is_measured: i < run.measured.size,
    is_pinned: run.is_pinned(visits[i].star.name),
  })
}

pub fn Stop.turning(self) -> Int {
  if @from is some(from) { (@visit.arrival.pose.turn - from.turn).abs() } else { 0 }
}

pub fn Stop.goes_long_way(self) -> Bool { @turning() > half_turn }
