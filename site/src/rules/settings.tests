import ./fixtures { plain_setup }

test "each setting changes itself and no other" {
  setup = plain_setup()
  for setting in Setting.all {
    changed = adjusted(setup, setting, value_of(setup, setting) + 1.0)
    for other in Setting.all {
      expect value_of(changed, other)
        == value_of(setup, other) + if other == setting { 1.0 } else { 0.0 }
    }
  }
}

test "the ends of each range are accepted unless they clash, and nothing beyond them is" {
  var clashes = List<Text>()
  for setting in Setting.all {
    for end in [setting.low, setting.high] {
      _ = adjusted(plain_setup(), setting, end) catch _ { clashes.push("{setting.name} {end}") }
    }

    for beyond in [setting.low - 1.0, setting.high + 1.0, F64.nan()] {
      expect adjusted(plain_setup(), setting, beyond) fails BadSetting { .. }
    }
  }

  expect clashes == [
    "min_altitude 89", "max_altitude 0", "min_turn 720", "max_turn -720", "park_turn -720",
    "park_turn 720",
  ]
}
