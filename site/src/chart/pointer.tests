import test_tabs { BrowserTab, css, open_blank_tab }
import ../page_helpers { click_at, figures, open_real_sky }

with test_tabs

// Achernar moves from (29.7, 37.5) to (35.1, 43.6) during the hour.
fn begin_stroke_over_achernar(tab: BrowserTab) {
  tab.point_at(css("#chart"), 10.0, 15.0)
  tab.pointer_down()
  tab.point_at(css("#chart"), 50.0, 60.0)
}

test "a star is named under the pointer, pinned by a click and unpinned by another" {
  tab = open_real_sky()
  click_at(tab, -74.0, -28.0)
  expect tab.texts(css(".star-name")) == ["Regulus"]
  expect tab.attribute(css(".marker.pinned"), "data-star") == "Regulus"
  click_at(tab, -61.8, -32.6)
  expect tab.count(css(".marker.pinned")) == 0
}

test "empty sky and measured stars can't be pinned" {
  tab = open_real_sky()
  tab.click("Measured")
  click_at(tab, 40.0, -40.0)
  click_at(tab, -18.0, -12.0)
  expect tab.is_visible("Sirius has already been measured.") and tab.count(css(".pinned")) == 0
}

test "cloud takes even a pinned star off the tour, until it's erased" {
  tab = open_real_sky()
  click_at(tab, 30.0, 38.0)
  tab.click("Cloud")
  begin_stroke_over_achernar(tab)
  tab.pointer_up()
  expect figures(tab)[0] == "4"
  expect tab.is_visible(
    "Achernar is pinned, but isn't in view for long enough in the time that's left."
  )

  tab.click("Erase")
  begin_stroke_over_achernar(tab)
  tab.pointer_up()
  expect tab.attribute(css(".marker.pinned"), "data-star") == "Achernar"
  expect tab.count(css(".missed")) == 0
}

test "cloud over a measured star leaves the record as it was" {
  tab = open_real_sky()
  for _ in 0..3 { tab.click("Measured") }
  before = tab.texts(css(".tour tbody tr"))
  tab.click("Cloud")
  begin_stroke_over_achernar(tab)
  tab.pointer_up()
  expect tab.attribute(css(".cloud"), "d") != ""
  expect tab.texts(css(".tour tbody tr"))[..3] == before[..3]
  tab.click("Clear the sky")
  expect tab.attribute(css(".cloud"), "d") == ""
}

test "Escape abandons a stroke" {
  tab = open_real_sky()
  tab.click("Cloud")
  begin_stroke_over_achernar(tab)
  tab.press("escape")
  tab.pointer_up()
  expect tab.attribute(css(".cloud"), "d") == "" and tab.is_disabled("Undo")
}

test "a second finger doesn't end a stroke, and an interrupted touch paints nothing" {
  tab = open_blank_tab()
  tab.add_touch_screen()
  tab.visit("/")
  tab.tap("Cloud")
  tab.finger_down(css("#chart"), -30.0, -30.0)
  tab.finger_down(css("#chart"), 30.0, 30.0, finger: 2)
  tab.finger_up(finger: 2)
  expect tab.attribute(css(".cloud"), "d") != "" and tab.is_disabled("Undo")
  tab.cancel_touch()
  expect tab.attribute(css(".cloud"), "d") == "" and tab.is_disabled("Undo")
}

// The cells whose middles are within 3° of (-19, -13) make a square from (-22, -16) to (-16, -10).
// Sirius starts under it, at (-18.2, -12.2), and moves to the right.
test "cloud is drawn where it's painted, and a star is put off until it has come out" {
  tab = open_real_sky()
  tab.click("Cloud")
  tab.type("Brush size", "3")
  click_at(tab, -19.0, -13.0)
  expect tab.attribute(css(".cloud"), "d") == "M-22 -16h6v2h-6ZM-22 -14h6v2h-6ZM-22 -12h6v2h-6Z"
  marker = tab.attribute(css("[data-star=Sirius] circle"), "cx") else ""
  expect marker.to_float() is some(x) and x >= -16.0
}

test "cloud can be painted without a pointer" {
  tab = open_real_sky()
  tab.press("c")
  for key in ["down", "enter"] { tab.press_in(css(".sky"), key) }
  expect tab.attribute(css(".cloud"), "d") != ""
}

fn marks_on_chart(tab: BrowserTab) -> (Text?, Int, List<Text>) {
  (
    tab.attribute(css(".cloud"), "d"),
    tab.count(css(".marker.pinned")),
    tab.texts(css(".star-name")),
  )
}

// Each walk ends on a star: Sirius, and then Achernar.
test "each tool does the same by the keys as by a click" {
  set_time_limit(120s)  // It takes some forty steps in Chromium.
  (x, y) = each((-18, -12), (30, 38))
  tab = open_real_sky()
  for tool in Tool.all {
    tab.click(tool.label)
    if tool == :erase { tab.type("Brush size", "4") }
    tab.point_at(css("#chart"), F64(x), F64(y))
    before = marks_on_chart(tab)
    click_at(tab, F64(x), F64(y))
    clicked = marks_on_chart(tab)
    expect clicked != before
    tab.click("Undo")

    tab.focus(css(".sky"))
    walk(tab, x.abs(), if x < 0 { "left" } else { "right" })
    walk(tab, y.abs(), if y < 0 { "up" } else { "down" })
    tab.press("enter")
    expect marks_on_chart(tab) == clicked
  }
}

fn walk(tab: BrowserTab, degrees: Int, arrow: Str) {
  for _ in 0..degrees / 10 { tab.press("shift+{arrow}") }
  for _ in 0..degrees % 10 by 2 { tab.press(arrow) }
}
