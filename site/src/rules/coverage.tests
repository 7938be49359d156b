import ./angles { degree }
import ./fixtures { plain_setup, toward }
import ./setup { Obstruction }

// The band from 45° to 85° is (sin 85° - sin 45°) / (sin 85° - sin 20°) of the sky, or 44%.
test "a sample at the zenith covers a cap" {
  setup = Setup { ..plain_setup(), sample_radius: 45 * degree }
  found = measure(setup, [Vector.toward(toward(0, 90))]) else panic("there's a sample")
  expect found.percent_sampled == 44 and found.widest_gap.is_near(70.0, 0.1)
}

test "sky behind an obstruction isn't counted" {
  wall = Obstruction { from: 0, to: 360 * degree, height: 50 * degree }
  setup = Setup { ..plain_setup(), sample_radius: 45 * degree, obstructions: [wall] }
  found = measure(setup, [Vector.toward(toward(0, 90))]) else panic("there's a sample")
  expect found.percent_sampled == 100 and found.widest_gap.is_near(40.0, 0.1)
}

expect measure(plain_setup(), []) is none

test "an outline keeps its distance from its center" (center: Direction) {
  for point in outline(center, 12 * degree) {
    expect degrees_apart(Vector.toward(point).closeness(Vector.toward(center))).is_near(12.0, 0.01)
  }
}
