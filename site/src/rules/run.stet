// A calibration run: what's been entered, what's been measured, and what's proposed for the rest.
import json { Json }
import ../planner/next_first { plan_keeping, plan_starting_with }
import ../planner/planner { Request, plan }
import ./clouds { Clouds }
import ./coverage { sampled_point }
import ./mount { Pose }
import ./offset { Offset }
import ./refusal { Refusal }
import ./setup { Second, Setup }
import ./sky { Sky, Star }
import ./straight_visit { straight_visit }
import ./tour { Tour }
import ./visit { Conditions, Fix, Visit }

pub type Mark = pinned | skipped

// What can be done to a visit once it's recorded.
pub type Amendment = offset(Offset?) | set_aside | measure_again | count_again

// `at` is the real time of a press.
pub type Change =
  // This carries the visit that was shown, since the tour may just have changed.
  | measure(shown: Visit, offset: Offset?, at: Moment)
  | skip(name: Text, at: Moment)
  | catch_up(at: Moment)
  | go_next(name: Text, at: Moment)
  | mark(name: Text, mark: Mark?, at: Moment)
  | paint(patch: Clouds, at: Moment)
  | erase(patch: Clouds, at: Moment)
  | wait_until(second: Second, at: Moment)
  // `shown` is the setup that was edited, which another tab may since have replaced.
  | set_up(wanted: Setup, shown: Setup)
  | use_stars(List<Star>)
  // `index` is a place in the record that was `shown`, which another tab may since have changed.
  | amend(index: Int, amendment: Amendment, shown: List<Visit>)

// What a change keeps of the tour. The rest is planned again.
type Kept =
  | whole_tour
  // This visit comes first, just as it is, if it keeps the rules once the change is made.
  | visit(Visit?)
  // The plan starts later, so this visit's star is timed again, and comes first if it can.
  | star(Visit?)
  // Go next has found this visit and checked it, so it comes first.
  | chosen(Visit)
  | nothing

// `proposed` is only the planner's word, so everything else reads it through `tour`.
pub type Run {
  pub readonly setup: Setup,
  pub readonly stars: List<Star>,
  pub readonly marks: Map<Text, Mark> = Map(),
  pub readonly clouds: Clouds = Clouds {},
  pub readonly measured: List<Visit> = [],
  pub readonly now: Second = 0,
  proposed: List<Visit> = [],
}
  claim @setup.mount.cable_allows(resting_pose(@setup, @measured).turn)
  claim @measured.size <= 200
  // The record is in order of time, and the clock never goes back behind it.
  claim every visit in @measured { visit.arrival.second < visit.departure.second <= @now }
  // allow(slow-guard): a record has at most 200 visits.
  claim every later in 0..@measured.size {
    every earlier in 0..later {
      @measured[earlier].departure.second <= @measured[later].arrival.second
    }
  }
  // No star has two counted visits.
  // allow(slow-guard): a record has at most 200 visits.
  claim every later in 0..@measured.size {
    every earlier in 0..later {
      @measured[earlier].star.name != @measured[later].star.name
        or @measured[earlier].is_set_aside
        or @measured[later].is_set_aside
    }
  }
  // Only New run, Undo and Redo remove, reorder or retime a visit, whatever methods are added.
  claim every method except [restart, restore] {
    @measured.size >= (old @measured).size
      and every i in 0..(old @measured).size { is_same_visit(@measured[i], (old @measured)[i]) }
  }

pub Run is Json

spec fn is_same_visit(one: Visit, other: Visit) -> Bool {
  identical(one.star, other.star)
    and one.arrival == other.arrival
    and one.departure == other.departure
}

fn resting_pose(setup: Setup, measured: [Visit]) -> Pose {
  measured.last()?.departure.pose else setup.park
}

pub fn Run.new(setup: Setup, stars: [Star]) -> Run {
  var run = Run { setup, stars }
  run.replan(:nothing)
  run
}

// Begins a new run with the same setup, stars, marks and cloud.
pub fn Run.restart(edit self) {
  claim @measured.is_empty() and @now == 0
  claim identical((@setup, @stars, @marks, @clouds), old (@setup, @stars, @marks, @clouds))

  (@measured, @now, @proposed) = ([], 0, [])
  @replan(:nothing)
}

// Undo and Redo put another version in place of the run that's `shown`. That's refused if the run
// has changed since it was shown, or if the two records disagree. So the record only gains or loses
// visits at its end.
pub fn Run.restore(edit self, version: Run, shown: Run) -> Bool {
  spec both = min((old @measured).size, version.measured.size)
  claim result
    == (old self == shown and every i in 0..both {
      (old @measured)[i].as_planned() == version.measured[i].as_planned()
    })

  claim identical(self, if result { version } else { old self })

  if self != shown { return false }
  for i in 0..min(@measured.size, version.measured.size) {
    if @measured[i].as_planned() != version.measured[i].as_planned() { return false }
  }

  self = version
  true
}

pub fn Run.has_counted(self, name: Str) -> Bool {
  @measured.any(visit => visit.star.name == name and visit.counts())
}

// The rest of the run.
pub fn Run.tour(self) -> Tour {
  // It's held to the setup and the cloud as they are now, and not as they were when it was planned.
  claim identical(result.conditions.setup, @setup) and identical(result.conditions.clouds, @clouds)
  claim identical(result.conditions.sky, Sky(@setup.night))

  // It goes on from the last star measured, with the cable wound as that star left it.
  claim result.origin.second == @now
  claim if @measured.last() is some(last) { result.origin.pose == last.departure.pose }
  claim if @measured.is_empty() { result.origin.pose == @setup.park }

  // A star is repeated only while it's pinned, and all of its visits are set aside.
  claim every visit in result.visits {
    every done in @measured {
      done.star.name != visit.star.name
        or (done.is_set_aside and @marks.get(visit.star.name) == :pinned)
    }
  }

  // Each of its stars is in the list, with the coordinates given there, and hasn't been skipped.
  claim every visit in result.visits { @stars.has(visit.star) }
  claim every visit in result.visits { @marks.get(visit.star.name) != :skipped }

  // Measured stars count toward the limit, which may since have been lowered past them.
  claim result.visits.is_empty() or @measured.size + result.visits.size <= @setup.max_stars

  // The first visit that's proposed begins it, if that keeps all of those rules.
  claim if @proposed.first() is some(first) and @may_begin_with(first) {
    result.visits.size > 0 and identical(result.visits[0], first)
  }

  origin = Fix { second: @now, pose: resting_pose(@setup, @measured) }
  var offered = @proposed.filter(visit => @is_wanted(visit.star) and @stars.has(visit.star))
  offered.truncate(max(@setup.max_stars - @measured.size, 0))
  Tour(Conditions(@setup, @clouds), origin, offered)
}

spec fn Run.may_begin_with(self, visit: Visit) -> Bool {
  origin = Fix { second: @now, pose: resting_pose(@setup, @measured) }
  @is_wanted(visit.star)
    and @stars.has(visit.star)
    and @measured.size < @setup.max_stars
    and origin.can_reach(visit.arrival, @setup.mount)
    and visit.is_safe(Conditions(@setup, @clouds))
}

fn Run.is_wanted(self, star: Star) -> Bool {
  @marks.get(star.name) != :skipped and not @measured.any(visit => {
    visit.star.name == star.name and (visit.counts() or not @is_pinned(star.name))
  })
}

// Short of starting over or restoring, this is the only way to change a run. Its claims are grouped
// by what they're about: refusals, the record, the clock, the marks, the next star and the rest.
pub fn Run.apply(edit self, change: Change) fails Refusal {
  // Refusals. One changes nothing, and comes just when a change is out of date or can't be made.
  claim if fails { identical(self, old self) }
  claim succeeds == match change {
    :measure(shown, _, _) => (old self).tour().visits.first() is some(next) and next == shown
    :amend(index, amendment, shown) => {
      shown == old @measured and not would_count_twice(old @measured, index, amendment)
    }
    :set_up(setup, shown) => shown == old @setup and (old self).agrees_with(setup)
    :go_next(name, at) => (old self).can_go_next(name, at)
    else => true
  }

  // The record. Only measuring adds to it, and it adds the tour's first visit, which kept the
  // tour's rules. A visit there changes only by its own amendment.
  claim if change is :measure(_, offset, _) and succeeds {
    identical(@measured, old @measured + [Visit { ..(old self).tour().visits[0], offset }])
  } else {
    @measured.size == (old @measured).size
  }

  claim every i in 0..(old @measured).size {
    if change is :amend(index, amendment, _) and index == i and succeeds {
      identical(@measured[i], amended((old @measured)[i], amendment))
    } else {
      identical(@measured[i], (old @measured)[i])
    }
  }

  // The clock. Only a new start sets it back, and only measuring, catching up and waiting use up
  // time. Measured, Skip and Go next all catch up.
  claim @now >= old @now or @setup.night.start != old @setup.night.start
  claim if succeeds {
    @now == match change {
      :measure(shown, _, at) => caught_up(@setup, shown.departure.second, at)
      :skip(_, at) | :catch_up(at) | :go_next(_, at) => caught_up(@setup, old @now, at)
      :wait_until(second, _) => max(old @now, min(second, @setup.minutes * 60))
      else => if @setup.night.start == old @setup.night.start { old @now } else { 0 }
    }
  }

  // The marks. A pin or a skip lasts until it's changed, or its star leaves the list.
  claim if succeeds {
    match change {
      :mark(name, mark, _) => is_only_change(old @marks, @marks, name, mark)
      :skip(name, _) => is_only_change(old @marks, @marks, name, :skipped)
      :go_next(name, _) => is_only_change(old @marks, @marks, name, :pinned)
      :amend(_, :offset(_), _) => identical(@marks, old @marks)
      :amend(index, amendment, _) => {
        name = (old @measured)[index].star.name
        is_only_change(old @marks, @marks, name, (old self).mark_after(amendment, name))
      }
      else => every star in @stars { @marks.get(star.name) == (old @marks).get(star.name) }
    }
  }

  // The next star. An offset leaves the whole tour standing.
  claim if change is :amend(_, :offset(_), _) { identical(@proposed, old @proposed) }

  // In a live run, cloud and pins leave the next visit as it was, if it still keeps the rules.
  claim if change is :mark(_, _, at) | :paint(_, at) | :erase(_, at)
      and @setup.live_second(at) is not none
      and (old self).tour().visits.first() is some(next)
      and @may_begin_with(next)
      and @tour() returns tour {
    tour.visits.size > 0 and identical(tour.visits[0], next)
  }

  // After Go next, the tour goes straight to its star.
  claim if change is :go_next(name, _) and succeeds and has_no_nan(@stars) {
    @proposed.size > 0
      and @is_straight_to(name, @now, @proposed[0])
      and if @tour() returns tour {
        tour.visits.size > 0 and identical(tour.visits[0], @proposed[0])
      }
  }

  // The rest. A list, a setup or cloud is in force until it's replaced or erased.
  claim identical(@stars, if change is :use_stars(stars) { stars } else { old @stars })
  claim identical(@setup, if change is :set_up(setup, _) and succeeds { setup } else { old @setup })
  claim every cell: (Int, Int) {
    was_cloudy = (old @clouds).cells.has(cell)
    @clouds.cells.has(cell) == match change {
      :paint(patch, _) => was_cloudy or patch.cells.has(cell)
      :erase(patch, _) => was_cloudy and not patch.cells.has(cell)
      else => was_cloudy
    }
  }

  kept = @kept_by(change)
  match change {
    :measure(shown, offset, at) => {
      @measure(shown, offset)
      @catch_up(at)
    }
    :skip(name, at) => {
      @marks[name] = :skipped
      @catch_up(at)
    }
    :go_next(name, at) => {
      @marks[name] = :pinned
      @catch_up(at)
    }
    :catch_up(at) => @catch_up(at)
    :wait_until(second, _) => @now = max(@now, min(second, @setup.seconds()))
    :mark(name, some(mark), _) => @marks[name] = mark
    :mark(name, none, _) => @unmark(name)
    :paint(patch, _) => @clouds.add(patch)
    :erase(patch, _) => @clouds.remove(patch)
    :set_up(setup, shown) => @set_up(setup, shown)
    :use_stars(stars) => @use_stars(stars)
    :amend(index, amendment, shown) => @amend(index, amendment, shown)
  }

  @replan(kept)
}

// This alone decides which changes keep the next star. It's asked before the change is made, and
// the first row that matches wins. It fails if Go next has no visit to put first.
fn Run.kept_by(self, change: Change) -> Kept fails Refusal {
  match change {
    // In a live run the telescope may already be on the next star, or on its way there.
    :measure(shown, _, at) if @is_past(shown.departure.second, at) => :star(@tour().visits.get(1))
    :skip(name, at) if @is_late(at) => :star(@tour().visits.first_where(it => it.star.name != name))
    :catch_up(at) if @is_late(at) => :star(@next_visit())
    :wait_until(_, at) if @is_live(at) => :star(@next_visit())
    :mark(_, _, at) | :paint(_, at) | :erase(_, at) if @is_live(at) => :visit(@next_visit())

    // Nothing calls for a new plan, and the tour shouldn't shift under those following it.
    :measure(_, _, _) | :catch_up(_) | :amend(_, :offset(_), _) => :whole_tour

    // These keep a star first whether the run is live or not.
    :amend(_, _, _) => :visit(@next_visit())
    :go_next(name, at) => :chosen(@straight_to(name, at))

    :skip(_, _) | :wait_until(_, _) | :mark(_, _, _) | :paint(_, _) | :erase(_, _) => :nothing
    :set_up(_, _) | :use_stars(_) => :nothing
  }
}

fn Run.replan(edit self, kept: Kept) {
  claim if kept is :visit(some(visit)) | :chosen(visit) and (old self).may_begin_with(visit) {
    @proposed.size > 0 and identical(@proposed[0], visit) and @may_begin_with(visit)
  }

  match kept {
    :whole_tour => {}
    :visit(some(visit)) if @can_keep(visit) => @proposed = plan_starting_with(@request(), visit)
    :chosen(visit) => @proposed = plan_starting_with(@request(), visit)
    :star(some(visit)) => @proposed = plan_keeping(@request(), visit)
    else => @proposed = plan(@request())
  }
}

fn Run.can_keep(self, visit: Visit) -> Bool {
  @is_wanted(visit.star) and visit.is_safe(Conditions(@setup, @clouds))
}

fn Run.measure(edit self, shown: Visit, offset: Offset?) {
  visits = @tour().visits
  if visits.first() != shown { fail Refusal.tour_is_newer }
  @measured.push(Visit { ..visits[0], offset })
  @now = visits[0].departure.second
  @proposed = visits[1..]
}

fn Run.catch_up(edit self, time: Moment) { @now = @plan_start(time) }

fn Run.unmark(edit self, name: Str) { @marks.retain((other, _) => other != name) }

fn Run.amend(edit self, index: Int, amendment: Amendment, shown: [Visit]) {
  // A new run may repeat a visit to the second, so it isn't enough to compare just this one.
  if shown != @measured { fail Refusal.record_is_newer }
  if amendment is :offset(offset) {
    @measured[index].offset = offset
    return
  }

  name = copy @measured[index].star.name
  if amendment != :set_aside and @measured[index].is_set_aside and @has_counted(name) {
    fail Refusal.already_counted
  }

  @measured[index].is_set_aside = amendment != :count_again
  if amendment == :measure_again and @is_listed(name) {
    @marks[name] = :pinned
  } else if @is_pinned(name) {
    @unmark(name)
  }
}

fn Run.set_up(edit self, setup: Setup, shown: Setup) {
  if shown != @setup { fail Refusal.setup_is_newer }
  if not @measured.is_empty() and setup.night != @setup.night { fail Refusal.night_has_begun }
  if not setup.mount.cable_allows(resting_pose(setup, @measured).turn) { fail Refusal.beyond_cable }
  if setup.seconds() < @now { fail Refusal.time_has_passed }

  // The old tour might still be safe, but it was timed for another telescope or another sky.
  if setup != Setup { ..@setup, sample_radius: setup.sample_radius } { @proposed.clear() }
  if setup.night.start != @setup.night.start { @now = 0 }
  @setup = setup
}

fn Run.use_stars(edit self, stars: [Star]) {
  @marks.retain((name, _) => stars.any(star => star.name == name))
  @stars = stars
  @proposed.clear()
}

// The visit that Go next asks for.
fn Run.straight_to(self, name: Str, time: Moment) -> Visit fails Refusal {
  claim succeeds == @can_go_next(name, time)
  claim if succeeds and has_no_nan(@stars) {
    @is_straight_to(name, @plan_start(time), result)
      and @stars.has(result.star)
      and result.is_safe(Conditions(@setup, @clouds))
  }

  star = @stars.first_where(it => it.name == name) else fail Refusal.not_listed
  if @has_counted(name) { fail Refusal.star_is_counted }
  if @measured.size >= @setup.max_stars { fail Refusal.record_is_full }
  from = Fix { second: @plan_start(time), pose: resting_pose(@setup, @measured) }
  straight_visit(Conditions(@setup, @clouds), from, star)
}

fn Run.request(self) -> Request {
  tour = @tour()
  wanted = @stars.filter(star => @is_wanted(star))
  Request {
    conditions: tour.conditions,
    origin: tour.origin,
    pinned: wanted.filter(star => @is_pinned(star.name)),
    others: wanted.filter(star => not @is_pinned(star.name)),
    measured: @measured.filter(visit => visit.counts()).map(sampled_point),
    set_aside: @measured.count(visit => visit.is_set_aside),
    current: if tour.visits.size == @proposed.size { tour.visits } else { [] },
  }
}

fn Run.next_visit(self) -> Visit? { @tour().visits.first() }

// Where the plan starts once it has caught up with this real time.
fn Run.plan_start(self, time: Moment) -> Second { max(@now, @setup.live_second(time) else @now) }

fn Run.is_live(self, time: Moment) -> Bool { @setup.live_second(time) is not none }

fn Run.is_past(self, planned: Second, time: Moment) -> Bool {
  @setup.live_second(time) is some(real) and real > planned
}

pub fn Run.is_late(self, time: Moment) -> Bool { @is_past(@now, time) }

pub fn Run.is_pinned(self, name: Str) -> Bool { @marks.get(name) == :pinned }

pub fn Run.is_listed(self, name: Str) -> Bool { @stars.any(star => star.name == name) }

// The rest of this file is what the claims of `apply` are worded in. The code uses none of it.

spec fn would_count_twice(record: [Visit], index: Int, amendment: Amendment) -> Bool {
  amendment is :measure_again | :count_again and any other in 0..record.size {
    other != index
      and record[other].star.name == record[index].star.name
      and not record[other].is_set_aside
  }
}

spec fn Run.agrees_with(self, setup: Setup) -> Bool {
  @now <= setup.minutes * 60
    and if @measured.last() is some(last) {
      setup.night == @setup.night
        and setup.mount.min_turn <= last.departure.pose.turn <= setup.mount.max_turn
    }
}

spec fn Run.can_go_next(self, name: Str, time: Moment) -> Bool {
  from = Fix { second: caught_up(@setup, @now, time), pose: resting_pose(@setup, @measured) }
  @stars.first_where(it => it.name == name) is some(star)
    and (every done in @measured { done.star.name != name or done.is_set_aside })
    and @measured.size < @setup.max_stars
    and straight_visit(Conditions(@setup, @clouds), from, star) returns _
}

spec fn amended(visit: Visit, amendment: Amendment) -> Visit {
  match amendment {
    :offset(offset) => Visit { ..visit, offset }
    :set_aside | :measure_again => Visit { ..visit, is_set_aside: true }
    :count_again => Visit { ..visit, is_set_aside: false }
  }
}

// A live run goes on from the real time, if that's later than the planned one.
spec fn caught_up(setup: Setup, planned: Int, time: Moment) -> Int {
  if setup.live_second(time) is some(real) { max(planned, real) } else { planned }
}

spec fn is_only_change(
  before: Map<Text, Mark>,
  after: Map<Text, Mark>,
  name: Str,
  mark: Mark?,
) -> Bool {
  after.get(name) == mark
    and every other: Text { other == name or after.get(other) == before.get(other) }
}

// Measure again pins its star if that's listed, and Set aside and Count again unpin it.
spec fn Run.mark_after(self, amendment: Amendment, name: Str) -> Mark? {
  if amendment == :measure_again and any star in @stars { star.name == name } {
    :pinned
  } else if @marks.get(name) == :pinned {
    none
  } else {
    @marks.get(name)
  }
}

spec fn Run.is_straight_to(self, name: Str, start: Int, visit: Visit) -> Bool {
  from = Fix { second: start, pose: resting_pose(@setup, @measured) }
  visit.star.name == name
    and straight_visit(Conditions(@setup, @clouds), from, visit.star) returns straight
    and identical(visit, straight)
    and from.can_reach(visit.arrival, @setup.mount)
}

// A magnitude of NaN would make a star unequal to itself. No list or saved run can have one.
spec fn has_no_nan(stars: [Star]) -> Bool {
  every star in stars { star == star }
}
