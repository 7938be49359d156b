// What the engineers enter about their site, their telescope and their hour.
import json { Json }
import ./angles { Altitude, Direction, degree, full_turn }
import ./mount { Mount, Pose }
import ./sky { Night }

pub type Bearing = Int where 0 <= it <= full_turn
pub type Minutes = Int where 1 <= it <= 180
pub type Dwell = Int where 1 <= it <= 600
pub type StarCount = Int where 1 <= it <= 200
pub type SampleRadius = Int where 1 * degree <= it <= 45 * degree

// Times are seconds from the start of the run.
pub type Second = Int where 0 <= it <= 180 * 60

// Something that blocks the horizon, from one bearing through east to another. It may span north.
pub data Obstruction { from: Bearing, to: Bearing, height: Altitude }

pub fn Obstruction.width(self) -> Int {
  if @from <= @to { @to - @from } else { @to + full_turn - @from }
}

pub fn Obstruction.hides(self, direction: Direction) -> Bool {
  spec azimuth = direction.azimuth
  spec is_between = if @from <= @to {
    @from <= azimuth <= @to
  } else {
    azimuth >= @from or azimuth <= @to
  }

  claim if is_between and direction.altitude <= @height { result }

  direction.altitude <= @height and (direction.azimuth - @from).floor_mod(full_turn) <= @width()
}

pub data Setup {
  night: Night,
  mount: Mount,
  park: Pose,
  obstructions: List<Obstruction>,
  minutes: Minutes,
  dwell_seconds: Dwell,
  // The page calls this At most. It limits the visits in a run, and is saved under this name.
  max_stars: StarCount,
  // The sky counts as sampled within this distance of a visited star.
  sample_radius: SampleRadius,
} where mount.min_turn <= park.turn <= mount.max_turn

pub Setup is Json

pub fn Setup.seconds(self) -> Second { @minutes * 60 }

// How far into the run a real time is. It's none before the run and after it, when it isn't live.
pub fn Setup.live_second(self, time: Moment) -> Second? {
  spec elapsed_ms = time.ms() - @night.start.ms()
  claim (result is not none) == (0 <= elapsed_ms < @minutes * 60_000)
  claim if result is some(second) { second * 1000 <= elapsed_ms < (second + 1) * 1000 }

  elapsed = (time.ms() - @night.start.ms()).floor_div(1000)
  if elapsed < @seconds() { Second.of(elapsed) } else { none }
}

// Whether the telescope could see this part of the sky on a clear night.
pub fn Setup.can_see(self, direction: Direction) -> Bool {
  @mount.min_altitude <= direction.altitude <= @mount.max_altitude
    and not @obstructions.any(obstruction => obstruction.hides(direction))
    and @mount.turn_to(direction.azimuth, @park.turn) is not none
}
