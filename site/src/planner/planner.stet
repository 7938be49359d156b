// Proposes a tour: it spreads places over the open sky, orders them, and finds a star for each.
// How many places fit isn't known until a route has been timed, so it tries several numbers.
import ../rules/coverage { probes, sampled_point }
import ../rules/sky { Star }
import ../rules/vector { Vector }
import ../rules/visit { Conditions, Fix, Visit }
import ./draft { Candidate, Problem, follow, topped_up }
import ./ordering { Aim, routes }
import ./pins { Pin, reserve }
import ./spread { spread }

const sizing_rounds = 5
const glances = 6

// This is the cosine of 15°. Sky that's farther than that from every star isn't aimed at.
const near_a_star = 0.966

// A new tour has to be this much better than the current one, so that it doesn't change needlessly.
const reluctance = 0.97

// `current` is the tour that the engineers are looking at, if all of it is still allowed.
// `set_aside` is how many other visits were made, which sample nothing but still take up room.
pub data Request {
  conditions: Conditions,
  origin: Fix,
  pinned: List<Star> = [],
  others: List<Star>,
  measured: List<Vector> = [],
  set_aside: Int = 0,
  current: List<Visit> = [],
}

pub fn plan(request: Request) -> List<Visit> {
  problem = prepare(request)
  area = area_to_cover(problem)
  first_choice = best_of(problem, area, drafts_of_several_sizes(problem, area))

  // With a short list, the stars are far from the places that were ordered, so order them again.
  reordered = drafts(problem, first_choice.map(visit => aim_at_visit(problem, visit)))
  fresh = topped_up(problem, best_of(problem, area, [first_choice] + reordered))

  (pins, unevenness) = rating(problem, area, request.current)
  is_good_enough = (pins, unevenness * reluctance) <= rating(problem, area, fresh)
  if is_good_enough { topped_up(problem, request.current) } else { fresh }
}

fn prepare(request: Request) -> Problem {
  (conditions, origin) = (request.conditions, request.origin)
  room = conditions.setup.max_stars - request.measured.size - request.set_aside
  in_view = request.others.filter(star => is_glimpsed(conditions, star, origin.second))
  Problem {
    conditions,
    origin,
    unpinned: request.others,
    candidates: in_view.map(star => Candidate { star, catalog_point: star.catalog_point() }),
    pins: reserve(conditions, origin, request.pinned, room),
    measured: request.measured,
    room,
  }
}

// This only glances at the star a few times, so one that's briefly in view is left to `topped_up`.
fn is_glimpsed(conditions: Conditions, star: Star, now: Int) -> Bool {
  for glance in 0..=glances {
    second = now + (conditions.setup.seconds() - now) * glance / glances
    if conditions.is_open(conditions.sky.locate(star, second)) { return true }
  }

  false
}

fn area_to_cover(problem: Problem) -> List<Vector> {
  conditions = problem.conditions
  midway = (problem.origin.second + conditions.setup.seconds()) / 2
  probes
    .filter(probe => {
      point = conditions.sky.catalog_point(probe, midway)
      conditions.is_open(probe)
        and problem.candidates.any(it => it.catalog_point.closeness(point) > near_a_star)
    })
    .map(probe => Vector.toward(probe))
}

fn drafts_of_several_sizes(problem: Problem, area: [Vector]) -> List<List<Visit>> {
  setup = problem.conditions.setup
  pin_aims = problem.pins.map(pin => aim_at_pin(problem, pin))
  fixed = problem.measured + pin_aims.map(aim => Vector.toward(aim.direction))
  seconds_left = setup.seconds() - problem.origin.second

  // `fits` places are known to fit in the time, and `too_many` are known not to.
  var fits = 0, found = List<List<Visit>>()
  var too_many =
    min(problem.room, seconds_left / (setup.dwell_seconds + setup.mount.settle_seconds)) + 1
  var size = too_many - 1
  for _ in 0..sizing_rounds {
    places = spread(area, fixed, size - pin_aims.size)
    aims = places.map(place => Aim { direction: place.direction() }) + copy pin_aims
    visits = best_of(problem, area, drafts(problem, aims))
    found.push(visits)

    last = visits.last() else break
    at_this_pace = visits.size * seconds_left / (last.departure.second - problem.origin.second)
    if at_this_pace >= size { fits = size } else { too_many = size }
    if fits + 1 >= too_many { break }
    size = at_this_pace.clamp(fits + 1, too_many - 1)
  }

  found
}

// The quickest route may pass a pinned star at the wrong time, so with pins it tries them all.
fn drafts(problem: Problem, aims: [Aim]) -> List<List<Visit>> {
  var choices = routes(problem.conditions.setup.mount, problem.origin.pose, aims)
  if problem.pins.is_empty() { choices.truncate(1) }
  choices.map(route => follow(problem, route))
}

fn aim_at_pin(problem: Problem, pin: Pin) -> Aim {
  midway = (pin.openings[0].first + pin.openings[0].last) / 2
  Aim { direction: problem.conditions.sky.locate(pin.star, midway), pin: pin.star.name }
}

fn is_pinned(problem: Problem, visit: Visit) -> Bool {
  problem.pins.any(pin => pin.star.name == visit.star.name)
}

fn aim_at_visit(problem: Problem, visit: Visit) -> Aim {
  Aim {
    direction: visit.arrival.pose.direction(),
    pin: if is_pinned(problem, visit) { visit.star.name } else { none },
  }
}

// Lower is better. Pins come first, and then how far the sky is from its nearest visit.
fn rating(problem: Problem, area: [Vector], visits: [Visit]) -> (Int, F64) {
  samples = problem.measured + visits.map(sampled_point)
  distance = area.sum(probe => 1.0 - probe.closeness_to_any(samples))

  // Of two tours that cover the sky about as well, the one that's over sooner is better.
  time_used = F64(visits.last()?.departure.second else 0) / F64(problem.conditions.setup.seconds())
  (-visits.count(visit => is_pinned(problem, visit)), distance * (1.0 + 0.25 * time_used))
}

fn best_of(problem: Problem, area: [Vector], choices: [List<Visit>]) -> List<Visit> {
  choices.min_by(visits => rating(problem, area, visits)) else []
}
