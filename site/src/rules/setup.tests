import ./fixtures { plain_setup, toward }

test "the altitude limits themselves are allowed" {
  expect plain_setup().can_see(toward(0, 20)) and plain_setup().can_see(toward(0, 85))
  expect not plain_setup().can_see(toward(0, 19)) and not plain_setup().can_see(toward(0, 86))
}

test "an obstruction may span north" {
  ridge = Obstruction { from: 350 * degree, to: 20 * degree, height: 30 * degree }
  setup = Setup { ..plain_setup(), obstructions: [ridge] }
  expect not setup.can_see(toward(355, 30)) and not setup.can_see(toward(20, 25))
  expect setup.can_see(toward(0, 31)) and setup.can_see(toward(21, 25))
  expect setup.can_see(toward(349, 25))
}

test "an obstruction from 0° to 360° goes all the way around" (azimuth: u16) {
  wall = Obstruction { from: 0, to: full_turn, height: 30 * degree }
  expect wall.hides(toward(azimuth % 360, 25))
}

test "the telescope can't see where its cable won't let it face" {
  var setup = plain_setup()
  setup.mount = Mount { ..setup.mount, min_turn: -90 * degree, max_turn: 90 * degree }
  expect setup.can_see(toward(270, 45)) and not setup.can_see(toward(269, 45))
}
