// Replans a tour whose next star is already settled, because the telescope may be on its way there
// or because someone chose it. That star goes first, ahead of any pin.
import ../rules/angles { half_turn }
import ../rules/coverage { sampled_point }
import ../rules/visit { Conditions, Fix, Visit }
import ./planner { Request, plan }

// The plan starts later than it did, so the next star is timed again, or given up if it can't be.
pub fn plan_keeping(request: Request, planned: Visit) -> List<Visit> {
  kept = retimed(request.conditions, request.origin, planned) else return plan(request)
  plan_starting_with(request, kept)
}

// The visit stands just as it is, and the rest is planned from its end.
pub fn plan_starting_with(request: Request, kept: Visit) -> List<Visit> {
  claim result.size > 0 and identical(result[0], kept)

  rest = Request {
    conditions: request.conditions,
    origin: kept.departure,
    pinned: request.pinned.filter(star => star.name != kept.star.name),
    others: request.others.filter(star => star.name != kept.star.name),
    measured: request.measured + [sampled_point(kept)],
    set_aside: request.set_aside,
    current: if request.current.first() == kept { request.current[1..] } else { [] },
  }

  [kept] + plan(rest)
}

// A visit to the same star, at its planned time or as soon as the telescope gets there. It's the
// earliest that keeps the planned winding, or else the earliest with another.
fn retimed(conditions: Conditions, from: Fix, planned: Visit) -> Visit? {
  (mount, turn) = (conditions.setup.mount, planned.arrival.pose.turn)
  var choices: List<Visit> = [planned]

  // `catch_star` would give up on a star that's crossing the cable's limit as the slew begins.
  for near in [turn, from.pose.turn] {
    for second in from.second..conditions.setup.seconds() {
      visit = conditions.visit_at(planned.star, second, near) else continue

      // Slews take whole seconds, so a star that's coming nearer may be met with one to spare.
      spare = second - from.second - mount.slew_seconds(from.pose, visit.arrival.pose)
      if spare is 0 | 1 { choices.push(visit) }
    }
  }

  choices
    .filter(visit => from.can_reach(visit.arrival, mount) and visit.is_safe(conditions))
    .min_by(visit => ((visit.arrival.pose.turn - turn).abs() > half_turn, visit.arrival.second))
}
