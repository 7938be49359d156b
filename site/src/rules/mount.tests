import ./fixtures { plain_mount, pose }

test "the mount takes the short way while the cable allows it" {
  expect plain_mount.turn_to(350 * degree, 10 * degree) == -10 * degree
  expect plain_mount.turn_to(270 * degree, 260 * degree) == 270 * degree
}

test "past the cable's limit it goes the long way, and that takes longer" {
  expect plain_mount.turn_to(280 * degree, 260 * degree) == -80 * degree
  expect plain_mount.slew_seconds(pose(260, 40), pose(-80, 40)) == 340 / 2 + 5
}

test "a short cable leaves some of the sky out of reach" {
  short = Mount { ..plain_mount, min_turn: -90 * degree, max_turn: 90 * degree }
  expect short.turn_to(180 * degree, 0) is none
}

test "each motor runs at its own speed, and the slower sets the time" {
  expect plain_mount.slew_seconds(pose(0, 70), pose(20, 40)) == 30 + 5
  expect plain_mount.pose_during_slew(pose(0, 70), pose(20, 40), 4) == pose(8, 66)
  expect plain_mount.pose_during_slew(pose(0, 70), pose(20, 40), 25) == pose(20, 45)
}
