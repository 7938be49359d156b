// One visit to one star, and what makes it safe.
import json { Json }
import ./angles { Direction, full_turn, half_turn }
import ./clouds { Clouds }
import ./mount { Mount, Pose, Turn, unwrap }
import ./offset { Offset }
import ./setup { Second, Setup }
import ./sky { Sky, Star }

// Where the telescope is at one moment.
pub data Fix { second: Second, pose: Pose }

// The telescope follows the star from its arrival to its departure. Only a recorded visit has an
// offset, or is set aside.
pub data Visit {
  star: Star,
  arrival: Fix,
  departure: Fix,
  offset: Offset? = none,
  is_set_aside: Bool = false,
}

pub Visit is Json

// Just the star, the times and the places, which never change once they're recorded.
pub fn Visit.as_planned(self) -> Visit { Visit { ..self, offset: none, is_set_aside: false } }

pub fn Visit.counts(self) -> Bool { not @is_set_aside }

pub type Conditions {
  pub readonly setup: Setup,
  pub readonly clouds: Clouds,
  pub readonly sky: Sky,
}

pub fn Conditions.new(setup: Setup, clouds: Clouds) -> Conditions {
  Conditions { setup, clouds, sky: Sky(setup.night) }
}

pub fn Conditions.is_open(self, direction: Direction) -> Bool {
  @setup.can_see(direction) and not @clouds.hide(direction)
}

pub fn Fix.can_reach(self, next: Fix, mount: Mount) -> Bool {
  spec moving = next.second - @second - mount.settle_seconds
  claim result
    == (moving * mount.azimuth_speed >= (next.pose.turn - @pose.turn).abs()
      and moving * mount.altitude_speed >= (next.pose.altitude - @pose.altitude).abs())

  @second + mount.slew_seconds(@pose, next.pose) <= next.second
}

// Following a star turns the mount too, so a visit that begins inside the cable's limit could end
// outside it.
pub fn Visit.turn_at(self, sky: Sky, second: Int) -> Int {
  claim result.floor_mod(full_turn) == sky.locate(@star, second).azimuth
  claim (result - @arrival.pose.turn).abs() <= half_turn

  unwrap(sky.locate(@star, second).azimuth, @arrival.pose.turn)
}

// The turn that following the star from its arrival leads to, however much earlier or later. Over
// hours a star can move more than the half turn that `turn_at` allows, so this goes by minutes.
pub fn Visit.followed_turn(self, sky: Sky, second: Second) -> Int {
  claim result.floor_mod(full_turn) == sky.locate(@star, second).azimuth

  var turn: Int = @arrival.pose.turn, reached: Int = @arrival.second
  loop {
    reached += (second - reached).clamp(-60, 60)
    facing = turn.floor_mod(full_turn)
    turn += unwrap(sky.locate(@star, reached).azimuth, facing) - facing
    if reached == second { return turn }
  }
}

pub fn Visit.is_on_star(self, sky: Sky, fix: Fix) -> Bool {
  claim if result { fix.pose.direction() == sky.locate(@star, fix.second) }

  fix.pose.turn == @turn_at(sky, fix.second)
    and fix.pose.altitude == sky.locate(@star, fix.second).altitude
}

// At every second of the visit, its star is within the altitude limits, above the blocked horizon
// and clear of cloud.
pub spec fn stays_in_view(visit: Visit, conditions: Conditions) -> Bool {
  every second in visit.arrival.second..=visit.departure.second {
    place = conditions.sky.locate(visit.star, second)
    conditions.setup.mount.min_altitude <= place.altitude <= conditions.setup.mount.max_altitude
      and (every obstruction in conditions.setup.obstructions { not obstruction.hides(place) })
      and not conditions.clouds.hide(place)
  }
}

pub spec fn stays_on_cable(visit: Visit, conditions: Conditions) -> Bool {
  mount = conditions.setup.mount
  mount.min_turn <= visit.arrival.pose.turn <= mount.max_turn
    and mount.min_turn <= visit.departure.pose.turn <= mount.max_turn
    and every second in visit.arrival.second..=visit.departure.second {
      mount.min_turn <= visit.turn_at(conditions.sky, second) <= mount.max_turn
    }
}

// A star can set or slip behind a cloud partway through, so this looks at every second.
pub fn Visit.is_safe(self, conditions: Conditions) -> Bool {
  claim if result {
    stays_in_view(self, conditions) and stays_on_cable(self, conditions)
  }

  claim if result { @is_on_star(conditions.sky, @arrival) }
  claim if result { @is_on_star(conditions.sky, @departure) }
  claim if result {
    @arrival.second + conditions.setup.dwell_seconds == @departure.second
  }

  claim if result { @departure.second <= conditions.setup.seconds() }

  (setup, sky) = (conditions.setup, conditions.sky)
  if @departure.second != @arrival.second + setup.dwell_seconds { return false }
  if @departure.second > setup.seconds() { return false }
  if not @is_on_star(sky, @arrival) or not @is_on_star(sky, @departure) { return false }
  for second in @arrival.second..=@departure.second {
    if not conditions.is_open(sky.locate(@star, second)) { return false }
    if not setup.mount.cable_allows(@turn_at(sky, second)) { return false }
  }

  true
}

// Proposes a visit that begins at a given second, with the cable wound as near as it can be to
// `near`. It isn't yet known to be safe.
pub fn Conditions.visit_at(self, star: Star, second: Int, near: Turn) -> Visit? {
  start = try Second.of(second)
  end = try Second.of(start + @setup.dwell_seconds)
  if end > @setup.seconds() { return none }
  (first, last) = (@sky.locate(star, start), @sky.locate(star, end))

  // Shortening the cable by the star's drift leaves room to follow it to the end.
  drift = unwrap(last.azimuth, first.azimuth) - first.azimuth
  min_turn = try Turn.of(@setup.mount.min_turn - min(drift, 0))
  max_turn = try Turn.of(@setup.mount.max_turn - max(drift, 0))
  if min_turn > max_turn { return none }
  shortened = Mount { ..@setup.mount, min_turn, max_turn }
  turn = try shortened.turn_to(first.azimuth, near.clamp(min_turn, max_turn))

  Visit {
    star,
    arrival: Fix { second: start, pose: Pose { turn, altitude: first.altitude } },
    departure: Fix { second: end, pose: Pose { turn: turn + drift, altitude: last.altitude } },
  }
}

// Proposes a visit that begins as soon as the telescope can catch the star, which moves meanwhile.
pub fn Conditions.catch_star(
  self,
  star: Star,
  from: Fix,
  near: Turn,
  not_before: Int = 0,
) -> Visit? {
  var second = max(from.second, not_before)
  loop {
    visit = try @visit_at(star, second, near)
    too_early = from.second + @setup.mount.slew_seconds(from.pose, visit.arrival.pose) - second
    if too_early <= 0 { return visit }

    // The star may be coming to meet the telescope, so a full step could overshoot.
    second += too_early.ceil_div(2)
  }
}
