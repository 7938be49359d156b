import ../rules/angles { degree }
import ../rules/fixtures { plain_mount, pose, toward }

fn quickest_turns(start: Int, azimuths: [Int]) -> List<Int> {
  aims = azimuths.map(azimuth => Aim { direction: toward(azimuth, 45) })
  routes(plain_mount, pose(start, 45), aims)[0].map(point => point.pose.turn / degree)
}

test "a ring is swept once, away from the nearer cable limit" {
  expect quickest_turns(250, [0, 240, 120, 300, 60, 180]) == [240, 180, 120, 60, 0, -60]
  expect quickest_turns(-250, [0, 240, 120, 300, 60, 180]) == [-240, -180, -120, -60, 0, 60]
}

test "a place just past the limit is left for last, and reached the long way" {
  expect quickest_turns(260, [280, 265, 200]) == [265, 200, -80]
}

test "every route has every aim once" (directions: List<Direction>) {
  for route in routes(plain_mount, pose(0, 80), directions.map(direction => Aim { direction })) {
    reached = route.map(point => point.pose.direction())
    expect reached.sorted_by(it => (it.azimuth, it.altitude))
      == directions.sorted_by(it => (it.azimuth, it.altitude))
  }
}
