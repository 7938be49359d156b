import ./fixtures { plain_setup }

test "each setting changes itself and no other" {
  setup = plain_setup()
  for setting in Setting.all {
    changed = adjusted(setup, setting, value_of(setup, setting) + 1.0)
    for other in Setting.all {
      expect value_of(changed, other)
        == value_of(setup, other) + if other == setting { 1.0 } else { 0.0 }
    }
  }
}

test "the ends of each range are accepted unless they clash, and nothing beyond them is" {
  var clashes = List<Text>()
  for setting in Setting.all {
    for end in [setting.low, setting.high] {
      _ = adjusted(plain_setup(), setting, end) catch _ { clashes.push("{setting.name} {end}") }
    }

    for beyond in [setting.low - 1.0, setting.high + 1.0, F64.nan()] {
      expect adjusted(plain_setup(), setting, beyond) fails BadSetting { .. }
    }
  }

  expect clashes == [
    "min_altitude 89", "max_altitude 0", "min_turn 720", "max_turn -720", "park_turn -720",
    "park_turn 720",
  ]
}

test "each edge of an obstruction takes its whole range, and changes nothing else" {
  var setup = plain_setup()
  ridge = Obstruction { from: 1000, to: 2000, height: 3000 }
  setup.obstructions = [ridge, ridge]
  for (edge, most) in [(Edge.from, 360.0), (:to, 360.0), (:height, 90.0)] {
    for end in [0.0, most] {
      moved = with_edge_at(setup, 1, edge, end)
      expect value_at(moved.obstructions[1], edge) == end
      expect with_edge_at(moved, 1, edge, value_at(ridge, edge)) == setup
    }

    for beyond in [-0.0001, most + 0.0001, F64.nan()] {
      expect with_edge_at(setup, 1, edge, beyond) fails BadSetting { .. }
    }
  }
}
