// These read the drawing back. The spots that they expect were worked out separately.
import test_tabs { BrowserTab, css }
import ../page_helpers { open_real_sky, open_run }
import ../rules/angles { degree }
import ../rules/fixtures { plain_setup }
import ../rules/twelve_stars { measured_with, slipped_offsets }

with test_tabs

fn number(text: Str) -> F64 { text.to_float() else panic("{text} isn't a number") }

fn center(tab: BrowserTab, circle: Str) -> Spot {
  Spot {
    x: number(tab.attribute(css(circle), "cx") else ""),
    y: number(tab.attribute(css(circle), "cy") else ""),
  }
}

fn points(tab: BrowserTab, path: Str) -> List<Spot> {
  drawn = (tab.attribute(css(path), "d") else "").replace("h0", "").replace("Z", "")
  numbers = drawn.replace("M", " ").replace("L", " ").words().list().map(word => number(word))
  List.filled_by(numbers.size / 2, i => Spot { x: numbers[2 * i], y: numbers[2 * i + 1] })
}

fn is_at(spot: Spot, x: F64, y: F64) -> Bool { spot.distance_to(Spot { x, y }) < 0.1 }

test "a marker stands where its star will be, while the dots follow the preview" {
  tab = open_real_sky()
  expect is_at(center(tab, "[data-star=Regulus] circle"), -61.85, -32.58)
  expect points(tab, ".stars.bright").size == 5
  expect is_at(points(tab, ".stars.bright")[4], -73.97, -28.0)
  tab.type("Preview time", "2793")
  expect is_at(points(tab, ".stars.bright")[4], -61.85, -32.58)
}

test "the long way from west to east is drawn through the south" {
  slew = points(open_real_sky(), ".slew.long-way")
  expect slew.any(spot => spot.y > 65.0) and is_at(slew[slew.size - 1], -61.85, -32.58)
}

// Sirius is 21.8° from the zenith, so what it samples reaches from 9.8° to 33.8°.
test "the shading is lifted within 12° of each visit, measured or planned" {
  tab = open_real_sky()
  tab.click("Measured")
  distances = points(tab, ".sampled").map(spot => spot.x.hypot(spot.y).round_to(1))
  expect distances.size == 5 * 30
  expect distances[..30].min() == 9.8 and distances[..30].max() == 33.8
}

test "a cable that stops at east and west blocks the south, and its bead starts midway" {
  var setup = plain_setup()
  (setup.mount.min_turn, setup.mount.max_turn) = (-90 * degree, 90 * degree)
  tab = open_real_sky(setup: setup)
  blocked = points(tab, ".blocked")
  expect blocked.all(spot => spot.y >= 0.0) and blocked.any(spot => spot.y > 89.0)
  expect is_at(points(tab, ".range")[0], 92.5, 0.0) and is_at(center(tab, ".bead"), 0.0, -95.25)
}

// Procyon is in the northwest, where less azimuth is down and to the right.
test "a residual is drawn from its stop, to the scale that's shown" {
  tab = open_run(measured_with(slipped_offsets()))
  expect tab.count(css("path.residual")) == 12
    and tab.texts(css(".scale")) == ["Residual 50\u{2033}"]
  (arrow, scale) = (points(tab, ".residual[data-number='3']"), points(tab, ".scale path"))
  expect arrow[0].distance_to(center(tab, "[data-star=Procyon] circle")).is_near(3.0, 0.02)
  expect (50.0 * arrow[0].distance_to(arrow[1]) / scale[0].distance_to(scale[1])).is_near(36.7, 0.1)
  expect arrow[1].x > arrow[0].x + 9.0 and arrow[1].y > arrow[0].y + 5.0
}
