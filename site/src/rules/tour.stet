// A timed tour that's proved to keep the rules. The planner only proposes visits, and whatever the
// page shows or records has been through here.
import ./mount { Pose }
import ./setup { Second }
import ./visit { Conditions, Fix, Visit, stays_in_view, stays_on_cable }

pub type Tour {
  pub readonly conditions: Conditions,
  pub readonly origin: Fix,
  pub readonly visits: List<Visit>,
}
  claim every visit in @visits { stays_in_view(visit, @conditions) }
  claim every visit in @visits { stays_on_cable(visit, @conditions) }
  claim @conditions.setup.mount.cable_allows(@origin.pose.turn)
  // The poses that the page shows are those of the star that was checked.
  claim every visit in @visits {
    visit.is_on_star(@conditions.sky, visit.arrival)
      and visit.is_on_star(@conditions.sky, visit.departure)
  }
  // Each star gets its full time, before the run is over.
  claim every visit in @visits {
    visit.arrival.second + @conditions.setup.dwell_seconds == visit.departure.second
      and visit.departure.second <= @conditions.setup.minutes * 60
  }
  // The motors have time for every slew.
  claim if @visits.size > 0 {
    @origin.can_reach(@visits[0].arrival, @conditions.setup.mount)
  }
  claim every i in 1..@visits.size {
    @visits[i - 1].departure.can_reach(@visits[i].arrival, @conditions.setup.mount)
  }
  // No star is visited twice.
  claim every later in 0..@visits.size {
    every earlier in 0..later { @visits[earlier].star.name != @visits[later].star.name }
  }

// Makes a tour from the proposed visits, and leaves out any that would break a rule.
pub fn Tour.new(conditions: Conditions, origin: Fix, proposed: [Visit]) -> Tour {
  require conditions.setup.mount.cable_allows(origin.pose.turn)
  claim identical(result.conditions, conditions) and result.origin == origin
  claim every visit in result.visits {
    any offered in proposed { identical(offered, visit) }
  }

  claim result.visits.size <= proposed.size

  // A first visit that keeps the rules does begin the tour.
  spec starts_well = proposed.size > 0
    and origin.can_reach(proposed[0].arrival, conditions.setup.mount)
    and proposed[0].is_safe(conditions)
  claim if starts_well {
    result.visits.size > 0 and identical(result.visits[0], proposed[0])
  }

  var tour = Tour { conditions, origin, visits: [] }
  for at, visit in proposed {
    invariant tour.visits.size <= at

    invariant if starts_well and at > 0 {
      tour.visits.size > 0 and identical(tour.visits[0], proposed[0])
    }

    tour.offer(visit)
  }

  tour
}

fn Tour.offer(edit self, visit: Visit) {
  claim identical((@conditions, @origin), old (@conditions, @origin))
  claim identical(@visits, old @visits) or identical(@visits, old @visits + [visit])
  claim if (old @visits).is_empty()
      and @origin.can_reach(visit.arrival, @conditions.setup.mount)
      and visit.is_safe(@conditions) {
    @visits.size == 1
  }

  if @visits.any(other => other.star.name == visit.star.name) { return }
  if not @end().can_reach(visit.arrival, @conditions.setup.mount) { return }
  if visit.is_safe(@conditions) { @visits.push(visit) }
}

pub fn Tour.end(self) -> Fix { @visits.last()?.departure else @origin }

// Where the telescope points at any second, whether it's slewing, waiting or following a star.
pub fn Tour.pose_at(self, second: Second) -> Pose {
  claim @conditions.setup.mount.min_turn <= result.turn <= @conditions.setup.mount.max_turn

  (mount, sky) = (@conditions.setup.mount, @conditions.sky)
  var from = @origin
  for visit in @visits {
    if second <= from.second { break }
    if second < visit.arrival.second {
      return mount.pose_during_slew(from.pose, visit.arrival.pose, u16(second - from.second))
    }

    if second <= visit.departure.second {
      return Pose {
        turn: visit.turn_at(sky, second),
        altitude: sky.locate(visit.star, second).altitude,
      }
    }

    from = visit.departure
  }

  from.pose
}
