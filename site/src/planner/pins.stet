// Finds time for the pinned stars, which may have to be caught before they set, or waited for.
import ../rules/mount { Turn }
import ../rules/sky { Star }
import ../rules/visit { Conditions, Fix, Visit }

// The first and last seconds at which a visit could begin, and keep its star in view to the end.
pub data Opening { first: Int, last: Int }

pub fn openings(conditions: Conditions, star: Star, from: Int) -> List<Opening> {
  (end, dwell) = (conditions.setup.seconds(), conditions.setup.dwell_seconds)
  var found = List<Opening>(), first = from
  for second in from..=end + 1 {
    if second <= end and conditions.is_open(conditions.sky.locate(star, second)) { continue }
    last = second - 1 - dwell
    if first <= last { found.push(Opening { first, last }) }
    first = second + 1
  }

  found
}

pub data Pin { star: Star, openings: List<Opening> }

// The earliest visit that the telescope can make.
pub fn Pin.visit(self, conditions: Conditions, from: Fix, near: Turn) -> Visit? {
  for opening in @openings {
    // A star that's crossing the cable's limit can't be followed, but can be a little later.
    for second in max(opening.first, from.second)..=opening.last by conditions.setup.dwell_seconds {
      visit = conditions.catch_star(@star, from, near, not_before: second) else continue
      if visit.arrival.second <= opening.last { return visit }
      break
    }
  }

  none
}

// The time that's spent slewing to visit just these pins in this order, or none if one is missed.
pub fn slewing_time(conditions: Conditions, start: Fix, pins: [Pin]) -> Int? {
  var at = start, total = 0
  for pin in pins {
    visit = try pin.visit(conditions, at, at.pose.turn)
    total += conditions.setup.mount.slew_seconds(at.pose, visit.arrival.pose)
    at = visit.departure
  }

  total
}

// Finds an order in which the stars can all be visited, leaving out those that it can't fit. The
// ones with the least time to spare get first choice.
pub fn reserve(conditions: Conditions, start: Fix, stars: [Star], room: Int) -> List<Pin> {
  pins = stars.map(star => Pin { star, openings: openings(conditions, star, start.second) })
  var order = List<Pin>()
  for pin in pins.sorted_by(it => it.openings.sum(opening => opening.last - opening.first)) {
    if order.size >= room { break }
    choices = List.filled_by(order.size + 1, at => order[..at] + [pin] + order[at..])
    timed = choices.filter_map(choice => (try slewing_time(conditions, start, choice), choice))
    if timed.min_by(it => it.0) is some((_, quickest)) { order = quickest }
  }

  order
}
