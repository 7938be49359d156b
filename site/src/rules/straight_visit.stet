// The visit that Go next asks for. The telescope goes straight to the star, and never waits for it.
import ./angles { full_turn }
import ./mount { Pose, Turn, unwrap }
import ./refusal { Refusal }
import ./setup { Second }
import ./sky { Star }
import ./visit { Conditions, Fix, Visit }

// When and at what winding the telescope would get to a star, if the cable had no limits.
data Meeting { second: Second, turn: Int }

// It goes the shorter way around, unless the cable allows only the longer.
pub fn straight_visit(conditions: Conditions, from: Fix, star: Star) -> Visit fails Refusal {
  claim if succeeds {
    identical(result.star, star)
      and from.can_reach(result.arrival, conditions.setup.mount)
      and result.is_safe(conditions)
  }

  // Unless the cable forbids it, the visit is by the shorter way, at the first chance.
  claim every second: Second {
    if succeeds and is_first_chance(conditions, from, star, second) {
      turn = unwrap(conditions.sky.locate(star, second).azimuth, from.pose.turn)
      if fits_the_cable(conditions, star, second, turn) {
        result.arrival.second == second and result.arrival.pose.turn == turn
      }
    }
  }

  shorter = first_meeting(conditions, from, star, from.pose.turn)
  visit = following(conditions, star, shorter) else long_way(conditions, from, star, shorter.turn)
  if not visit.is_safe(conditions) { fail Refusal.out_of_view }
  visit
}

// At this second, and at none before it, the telescope can be on the star by the shorter way.
spec fn is_first_chance(conditions: Conditions, from: Fix, star: Star, second: Second) -> Bool {
  from.second <= second
    and not is_too_soon(conditions, from, star, second, from.pose.turn)
    and every earlier in from.second..second {
      is_too_soon(conditions, from, star, earlier, from.pose.turn)
    }
}

spec fn fits_the_cable(conditions: Conditions, star: Star, start: Second, turn: Int) -> Bool {
  mount = conditions.setup.mount
  mount.min_turn <= turn <= mount.max_turn
    and every second in start..=start + conditions.setup.dwell_seconds {
      mount.min_turn <= unwrap(conditions.sky.locate(star, second).azimuth, turn) <= mount.max_turn
    }
}

// One motor or the other can't have settled on the star by then, at the winding nearest `near`.
spec fn is_too_soon(
  conditions: Conditions,
  from: Fix,
  star: Star,
  second: Int,
  near: Turn,
) -> Bool {
  (mount, place) = (conditions.setup.mount, conditions.sky.locate(star, second))
  moving = second - from.second - mount.settle_seconds
  moving * mount.azimuth_speed < (unwrap(place.azimuth, near) - from.pose.turn).abs()
    or moving * mount.altitude_speed < (place.altitude - from.pose.altitude).abs()
}

// The other way leads a whole turn back from whichever limit the `blocked` winding is at.
fn long_way(conditions: Conditions, from: Fix, star: Star, blocked: Int) -> Visit fails Refusal {
  mount = conditions.setup.mount
  back = if 2 * blocked > mount.min_turn + mount.max_turn { -full_turn } else { full_turn }
  near = Turn.of(blocked + back) else fail Refusal.cable_too_short
  longer = first_meeting(conditions, from, star, near)
  following(conditions, star, longer) else fail Refusal.cable_too_short
}

// The star moves meanwhile, so this tries each second at which a visit would end within the run.
fn first_meeting(conditions: Conditions, from: Fix, star: Star, near: Turn) -> Meeting
    fails Refusal {
  spec last = conditions.setup.seconds() - conditions.setup.dwell_seconds
  claim every second in from.second..if succeeds { result.second } else { last + 1 } {
    is_too_soon(conditions, from, star, second, near)
  }

  claim if succeeds {
    from.second <= result.second <= last
      and not is_too_soon(conditions, from, star, result.second, near)
      and result.turn == unwrap(conditions.sky.locate(star, result.second).azimuth, near)
  }

  (setup, mount) = (conditions.setup, conditions.setup.mount)
  for second in from.second..=setup.seconds() - setup.dwell_seconds {
    place = conditions.sky.locate(star, second)
    turn = unwrap(place.azimuth, near)
    moving = second - from.second - mount.settle_seconds
    if moving * mount.azimuth_speed >= (turn - from.pose.turn).abs()
        and moving * mount.altitude_speed >= (place.altitude - from.pose.altitude).abs() {
      return Meeting { second, turn }
    }
  }

  fail Refusal.ends_after_run
}

// The visit that begins at this meeting, or none if it would pass a cable limit at any second.
fn following(conditions: Conditions, star: Star, meeting: Meeting) -> Visit? {
  claim (result is none) != fits_the_cable(conditions, star, meeting.second, meeting.turn)
  claim if result is some(visit) {
    identical(visit.star, star)
      and visit.arrival.second == meeting.second
      and visit.arrival.pose.turn == meeting.turn
      and visit.arrival.pose.altitude == conditions.sky.locate(star, meeting.second).altitude
  }

  (setup, sky) = (conditions.setup, conditions.sky)
  (start, end) = (meeting.second, meeting.second + setup.dwell_seconds)
  if not setup.mount.cable_allows(meeting.turn) { return none }
  for second in start..=end {
    turn = unwrap(sky.locate(star, second).azimuth, meeting.turn)
    if not setup.mount.cable_allows(turn) { return none }
  }

  (first, last) = (sky.locate(star, start), sky.locate(star, end))
  Visit {
    star,
    arrival: Fix { second: start, pose: Pose { turn: meeting.turn, altitude: first.altitude } },
    departure: Fix {
      second: end,
      pose: Pose { turn: unwrap(last.azimuth, meeting.turn), altitude: last.altitude },
    },
  }
}
