// Turns a route of places into visits to stars. The places stay still while the sky turns, so each
// gets whichever star is passing when the telescope comes by.
import ../rules/angles { half_turn }
import ../rules/coverage { sampled_point }
import ../rules/mount { Pose }
import ../rules/sky { Star }
import ../rules/vector { Vector, degrees_apart }
import ../rules/visit { Conditions, Fix, Visit }
import ./ordering { Waypoint }
import ./pins { Pin, slewing_time }

// How many of the stars near a place are tried, before it's given up.
const tries_at_a_place = 8

// The telescope waits this many seconds for a pinned star, and otherwise comes back for it.
const longest_wait = 60

pub data Candidate { star: Star, catalog_point: Vector }

// What every draft starts from. `pins` can all be visited in the order given, and `room` is the
// most visits that there may be.
pub data Problem {
  conditions: Conditions,
  origin: Fix,
  unpinned: List<Star>,
  // These are the unpinned stars that are worth building a route from.
  candidates: List<Candidate>,
  pins: List<Pin>,
  measured: List<Vector>,
  room: Int,
}

// There's always time left for the `pending` pins.
type Draft { problem: read Problem, visits: List<Visit> = [], pending: List<Pin> = [] }

pub fn follow(problem: Problem, route: [Waypoint]) -> List<Visit> {
  var draft = Draft { problem, pending: problem.pins }
  for waypoint in route { draft.call_at(waypoint) }
  while not draft.pending.is_empty() { draft.visit_next_pin() }
  draft.visits
}

// Spends any time that's left on the gaps, and waits for stars to rise if there are none to visit.
pub fn topped_up(problem: Problem, visits: [Visit]) -> List<Visit> {
  var draft = Draft { problem, visits }
  var second: Int = draft.end().second
  while draft.visits.size < problem.room and second < problem.conditions.setup.seconds() {
    if draft.gap_filler(second) is some(visit) {
      second = visit.departure.second
      draft.visits.push(visit)
    } else {
      second += longest_wait
    }
  }

  draft.visits
}

fn Draft.end(self) -> Fix { @visits.last()?.departure else @problem.origin }

fn Draft.has_visited(self, star: Star) -> Bool {
  @visits.any(visit => visit.star.name == star.name)
}

// If visiting this waypoint would cost a pinned star, that star goes first.
fn Draft.call_at(edit self, waypoint: Waypoint) {
  loop {
    visit = @visit_for(waypoint) else return
    rest = @pending.filter(pin => pin.star.name != visit.star.name)
    if @visits.size + rest.size >= @problem.room { return }
    if slewing_time(@problem.conditions, visit.departure, rest) is not none {
      @visits.push(visit)
      @pending = rest
      return
    }

    @visit_next_pin()
  }
}

fn Draft.visit_next_pin(edit self) {
  (pin, from) = (@pending.remove(0), @end())
  @visits.push(pin.visit(@problem.conditions, from, from.pose.turn) else panic("its time was kept"))
}

fn Draft.visit_for(self, waypoint: Waypoint) -> Visit? {
  name = waypoint.pin else return @visit_near(waypoint.pose)
  pin = try @pending.first_where(it => it.star.name == name)
  visit = try pin.visit(@problem.conditions, @end(), waypoint.pose.turn)
  if visit.arrival.second > @arrival_at(visit.arrival.pose) + longest_wait { none } else { visit }
}

fn Draft.arrival_at(self, pose: Pose) -> Int {
  @end().second + @problem.conditions.setup.mount.slew_seconds(@end().pose, pose)
}

fn Draft.visit_near(self, pose: Pose) -> Visit? {
  conditions = @problem.conditions
  target = conditions.sky.catalog_point(pose.direction(), @arrival_at(pose))
  var tried = List<Int>()
  while tried.size < tries_at_a_place {
    nearest = try @nearest_unvisited(target, tried)
    tried.push(nearest)
    star = @problem.candidates[nearest].star
    visit = conditions.catch_star(star, @end(), pose.turn) else continue

    // A star just past the cable's limit is near in the sky, but a whole turn away.
    is_on_the_way = (visit.arrival.pose.turn - pose.turn).abs() <= half_turn
    if is_on_the_way and visit.is_safe(conditions) { return visit }
  }

  none
}

fn Draft.nearest_unvisited(self, target: Vector, except: [Int]) -> Int? {
  var nearest: Int? = none, best = -1.0
  for i, candidate in @problem.candidates {
    closeness = candidate.catalog_point.closeness(target)
    if closeness > best and not except.has(i) and not @has_visited(candidate.star) {
      (nearest, best) = (i, closeness)
    }
  }

  nearest
}

// The visit that samples the widest gap for the time that it takes.
fn Draft.gap_filler(self, second: Int) -> Visit? {
  (conditions, from) = (@problem.conditions, @end())
  samples = @problem.measured + @visits.map(sampled_point)
  var rated = List<(F64, Int)>()
  for i, star in @problem.unpinned {
    place = conditions.sky.locate(star, second)
    if not conditions.is_open(place) or @has_visited(star) { continue }
    turn = conditions.setup.mount.turn_to(place.azimuth, from.pose.turn) else continue
    done = @arrival_at(Pose { turn, altitude: place.altitude }) + conditions.setup.dwell_seconds
    gap = degrees_apart(Vector.toward(place).closeness_to_any(samples))
    rated.push((gap / F64(done - from.second), i))
  }

  for (_, i) in rated.sorted_by(it => -it.0) {
    star = @problem.unpinned[i]
    visit = conditions.catch_star(star, from, from.pose.turn, not_before: second) else continue
    if visit.is_safe(conditions) { return visit }
  }

  none
}
