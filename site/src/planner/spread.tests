import ../rules/coverage { probes }
import ../rules/vector { degrees_apart }

fn hemisphere() -> List<Vector> { probes.map(probe => Vector.toward(probe)) }

// Fifty circles with the area of a hemisphere have a radius of 11.5°, which nothing can beat.
test "fifty points leave no wide gap" {
  points = spread(hemisphere(), [], 50)
  expect points.size == 50
  expect hemisphere().all(probe => degrees_apart(probe.closeness_to_any(points)) < 18.0)
}

test "new points go where the fixed ones aren't" {
  eastern = spread(hemisphere(), [], 50).filter(point => point.y > 0.0)
  expect spread(hemisphere(), eastern, 15).all(point => point.y < 0.0)
}

expect spread([], [], 5) == []
