import ./fixtures { toward }

const east = Spot { x: -45.0, y: 0.0 }
const west = Spot { x: 45.0, y: 0.0 }

fn stroked(radius: F64, from: Spot, to: Spot) -> Clouds {
  var patch = Clouds {}
  patch.stroke(Brush { radius }, from, to)
  patch
}

test "a dab hides the sky under it, and east is on the left" {
  var clouds = Clouds {}
  clouds.stroke(Brush { radius: 10.0 }, east, east)
  expect clouds.hide(toward(90, 45)) and clouds.hide(toward(90, 53))
  expect not clouds.hide(toward(90, 58)) and not clouds.hide(toward(270, 45))
}

test "a fast stroke leaves no gaps, and the eraser takes only what it touches" {
  var clouds = Clouds {}
  clouds.stroke(Brush { radius: 4.0 }, east, west)
  for altitude in 45..=90 { expect clouds.hide(toward(90, altitude)) }
  clouds.remove(stroked(6.0, west, west))
  expect not clouds.hide(toward(270, 45)) and clouds.hide(toward(270, 55))
}

test "the strips that are drawn cover just what's hidden" (x: i8, y: i8, direction: Direction) {
  var clouds = Clouds {}
  clouds.stroke(Brush { radius: 40.0 }, east, Spot { x: F64(x), y: F64(y) })
  clouds.remove(stroked(15.0, east, east))
  spot = Spot.showing(direction)
  is_drawn = clouds.strips().any(strip => {
    F64(strip.left) <= spot.x < F64(strip.left + strip.width)
      and F64(strip.top) <= spot.y < F64(strip.top + cell_width)
  })

  expect is_drawn == clouds.hide(direction)
}

type Coordinate = Int where -100 <= it <= 100
type BrushSize = Int where 3 <= it <= 25

// This shares no geometry with the code. It dabs along the stroke, at most 0.3° apart.
fn distance_from_stroke(azimuth: Int, altitude: Int, from: Spot, to: Spot) -> F64 {
  clockwise_from_right = F64(270 - azimuth).to_radians()
  x = F64(90 - altitude) * clockwise_from_right.cos()
  y = F64(90 - altitude) * clockwise_from_right.sin()
  var least = 1e9
  for dab in 0..=1000 {
    share = F64(dab) / 1000.0
    (across, down) = (from.x + (to.x - from.x) * share - x, from.y + (to.y - from.y) * share - y)
    least = min(least, across * across + down * down)
  }

  least.sqrt()
}

// A cell goes by its middle, which is 1.42° from its corners.
test "any stroke hides or clears the sky under it, to within 1.5° of its edge" (
  start: (Coordinate, Coordinate),
  end: (Coordinate, Coordinate),
  size: BrushSize,
  erases: Bool,
  first_azimuth: u8,
) {
  (from, to) = (Spot { x: F64(start.0), y: F64(start.1) }, Spot { x: F64(end.0), y: F64(end.1) })
  patch = stroked(F64(size), from, to)
  var clouds = if erases { stroked(200.0, east, west) } else { Clouds {} }
  if erases { clouds.remove(patch) } else { clouds.add(patch) }
  for i in 0..364 {
    (azimuth, altitude) = ((i * 137 + first_azimuth) % 360, i % 91)
    beyond_edge = distance_from_stroke(azimuth, altitude, from, to) - F64(size)
    if beyond_edge < -1.5 { expect clouds.hide(toward(azimuth, altitude)) != erases }
    if beyond_edge > 1.5 { expect clouds.hide(toward(azimuth, altitude)) == erases }
  }
}

test "an overcast sky is hidden right down to the horizon" {
  var clouds = Clouds {}
  clouds.stroke(Brush { radius: 200.0 }, east, west)
  for azimuth in 0..360 { expect clouds.hide(toward(azimuth, 0)) }
}
