import ./samples { toward }

const east = Spot { x: -45.0, y: 0.0 }
const west = Spot { x: 45.0, y: 0.0 }

test "a dab hides the sky under it, and east is on the left" {
  var clouds = Clouds {}
  clouds.stroke(Brush { radius: 10.0 }, east, east)
  expect clouds.hide(toward(90, 45)) and clouds.hide(toward(90, 53))
  expect not clouds.hide(toward(90, 58)) and not clouds.hide(toward(270, 45))
}

test "a fast stroke leaves no gaps, and the eraser takes only what it touches" {
  var clouds = Clouds {}
  clouds.stroke(Brush { radius: 4.0 }, east, west)
  for altitude in 45..=90 { expect clouds.hide(toward(90, altitude)) }
  clouds.stroke(Brush { radius: 6.0, erases: true }, west, west)
  expect not clouds.hide(toward(270, 45)) and clouds.hide(toward(270, 55))
}

test "the strips that are drawn cover just what's hidden" (x: i8, y: i8, direction: Direction) {
  var clouds = Clouds {}
  clouds.stroke(Brush { radius: 40.0 }, east, Spot { x: F64(x), y: F64(y) })
  clouds.stroke(Brush { radius: 15.0, erases: true }, east, east)
  spot = Spot.showing(direction)
  is_drawn = clouds.strips().any(strip => {
    F64(strip.left) <= spot.x < F64(strip.left + strip.width)
      and F64(strip.top) <= spot.y < F64(strip.top + cell_width)
  })

  expect is_drawn == clouds.hide(direction)
}
