import ../rules/angles { degree }
import ../rules/clouds { Clouds }
import ../rules/fixtures { plain_setup, star_at }
import ../rules/setup { Setup }
import ../rules/sky { Star }

// Plans a visit to `next` alone, and then catches up to this second with some pins added.
fn caught_up(setup: Setup, next: Star, second: Int, pinned: List<Star> = []) -> List<Visit> {
  var request = Request {
    conditions: Conditions(setup, Clouds {}),
    origin: Fix { second: 0, pose: setup.park },
    others: [next],
  }

  planned = plan(request)[0]
  (request.origin.second, request.pinned) = (second, pinned)
  plan_keeping(request, planned)
}

fn names(visits: [Visit]) -> List<Text> { visits.map(visit => visit.star.name) }

test "the next star comes before a pin, and counts toward the limit of stars" {
  (next, pin) = (star_at("Next", 150, 50), star_at("Pin", 0, 70))
  one_only = Setup { ..plain_setup(), max_stars: 1 }
  expect names(caught_up(plain_setup(), next, 30, pinned: [pin])) == ["Next", "Pin"]
  expect names(caught_up(one_only, next, 30, pinned: [pin])) == ["Next"]
}

test "a star that has set gives way, and one that's being waited for keeps its time" {
  (setting, rising) = (star_at("Setting", 270, 21), star_at("Rising", 90, 12))
  expect names(caught_up(plain_setup(), setting, 240, pinned: [star_at("Pin", 0, 70)])) == ["Pin"]
  expect caught_up(plain_setup(), rising, 217) == caught_up(plain_setup(), rising, 0)
}

// This star crosses north, where the cable ends, after about 180 seconds.
test "a star that's crossing the cable's limit stays next, the long way around" {
  var setup = plain_setup()
  (setup.mount.min_turn, setup.mount.max_turn) = (0, 360 * degree)
  visits = caught_up(setup, star_at("Crossing", 1, 50), 160, pinned: [star_at("Pin", 40, 70)])
  expect names(visits) == ["Crossing", "Pin"] and visits[0].arrival.pose.turn > 358 * degree
}
