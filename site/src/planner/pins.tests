import ../rules/clouds { Clouds }
import ../rules/fixtures { plain_setup, pose, star_at }

fn reserved(stars: [Star], room: Int = 10) -> List<Text> {
  parked = Fix { second: 0, pose: pose(90, 60) }
  reserve(Conditions(plain_setup(), Clouds {}), parked, stars, room).map(pin => pin.star.name)
}

test "a setting star comes first and a rising one last, though it's the nearer" {
  stars = [star_at("Rising", 90, 10), star_at("South", 180, 40), star_at("Setting", 270, 21)]
  expect reserved(stars) == ["Setting", "South", "Rising"]
    or reserved(stars) == ["South", "Setting", "Rising"]
  expect reserved(stars, room: 1) == ["Setting"]
}

test "a star that never rises is left out" {
  expect reserved([star_at("Below", 0, -20), star_at("Up", 0, 50)]) == ["Up"]
}

// A star in the west sinks by a degree in 277 seconds, and a visit takes 45.
test "an opening closes one visit's length before its star sets" {
  found = openings(Conditions(plain_setup(), Clouds {}), star_at("Setting", 270, 21), 10)
  expect found == [Opening { first: 10, last: 277 - 45 }]
}
