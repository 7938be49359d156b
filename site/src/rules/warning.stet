// A visit is safe at its planned time. This says what's wrong with going to it at the real time.
import ./setup { Second }
import ./visit { Conditions, Visit }

pub type Warning = too_early | out_of_reach | run_is_over

pub fn warning_for(visit: Visit, conditions: Conditions, time: Moment) -> Warning? {
  spec elapsed_ms = time.ms() - conditions.setup.night.start.ms()
  claim if elapsed_ms < 0 { result is none }
  claim (result == :run_is_over) == (elapsed_ms >= conditions.setup.minutes * 60_000)

  // In a live run, there's a warning just when the star is hidden or beyond the cable.
  claim if conditions.setup.live_second(time) is some(real) {
    if is_in_reach(visit, conditions, real) {
      result is none
    } else {
      result == if real < visit.arrival.second { Warning.too_early } else { Warning.out_of_reach }
    }
  }

  (setup, sky) = (conditions.setup, conditions.sky)
  if time.ms() < setup.night.start.ms() { return none }
  second = setup.live_second(time) else return :run_is_over
  (place, turn) = (sky.locate(visit.star, second), visit.followed_turn(sky, second))
  if conditions.is_open(place) and setup.mount.cable_allows(turn) { return none }
  if second < visit.arrival.second { :too_early } else { :out_of_reach }
}

spec fn is_in_reach(visit: Visit, conditions: Conditions, second: Second) -> Bool {
  (mount, place) = (conditions.setup.mount, conditions.sky.locate(visit.star, second))
  mount.min_altitude <= place.altitude <= mount.max_altitude
    and (every obstruction in conditions.setup.obstructions { not obstruction.hides(place) })
    and not conditions.clouds.hide(place)
    and mount.min_turn <= visit.followed_turn(conditions.sky, second) <= mount.max_turn
}
