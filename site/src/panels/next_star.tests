import test_tabs { css, open_tab, wait }
import ../page_helpers { click_times, figures, open_real_sky, saved_run }
import ../rules/example
import ../rules/fixtures { plain_setup, pose }

with test_tabs

// Sirius is just over 56° from the parked azimuth, which is 29 seconds of turning and 5 to settle.
test "the next star is measured, and the plan goes on from it, even after a reload" {
  tab = open_real_sky()
  expect tab.texts(css(".next h2")) == ["Sirius Next, 1 of 5"]
  expect tab.texts(css(".where")) == ["03:00:34 UTC · azimuth 56.0° · altitude 68.2°"]
  expect tab.is_visible("Planned from the parked position at 03:00:00.")
  tab.click("Measured")
  tab.reload()
  expect tab.texts(css(".next h2")) == ["Canopus Next, 2 of 5"]
  expect tab.is_visible("Planned from Sirius, the last star measured, at 03:01:19.")
  expect tab.attribute(css(".marker.measured"), "data-star") == "Sirius"
}

test "a double click measures or skips only one star" {
  tab = open_real_sky()
  tab.double_click("Measured")
  tab.double_click("Skip")
  expect tab.texts(css(".marker.measured")) == ["1"]
  expect figures(tab)[0] == "4" and tab.count(css("[data-star=Canopus]")) == 0
}

test "a triple click measures only the first star, and then skips only the second" {
  tab = open_tab("/")
  planned = example.tonight(Clock.now()).tour().visits
  click_times(tab, "Measured", 3)
  expect saved_run(tab).measured == planned[..1]
  click_times(tab, "Skip", 3)
  expect saved_run(tab).marks.keys() == [planned[1].star.name]
}

test "Measured and Skip act on one star, whether by a key or by any number of clicks" {
  (tab, button) = (open_real_sky(), each("Measured", "Skip"))
  tab.press_in(button, "enter")
  pressed_once = saved_run(tab)
  expect pressed_once.measured.size + pressed_once.marks.size == 1
  for times in 1..=6 {
    tab.press("ctrl+z")
    click_times(tab, button, times)
    expect saved_run(tab) == pressed_once
  }
}

test "a star that sets while they wait is dropped" {
  tab = open_real_sky()
  tab.click("Wait 1 min")
  expect tab.has_text(css(".where"), "03:01:33 UTC") and tab.count(css("[data-star=Diphda]")) == 1
  for _ in 0..20 { tab.click("Wait 1 min") }
  expect figures(tab)[0] == "4" and tab.count(css("[data-star=Diphda]")) == 0
}

test "during the real hour, the plan can catch up with the clock" {
  var setup = plain_setup()
  setup.night.start = Clock.now() + 1m
  setup.night.longitude = 149.0  // At the test clock's hour, these stars are up over Australia.
  tab = open_real_sky(setup: setup)
  expect not tab.is_visible("Catch up")
  wait(3m + 500ms)
  tab.click("Catch up")
  expect tab.is_visible("Planned from the parked position at {clock(setup.night.start, 120)}.")
}

// From Diphda, at 262°, the short way to Regulus would wind the cable to 422°.
test "the card says when the next star has to be reached the long way around" {
  tab = open_real_sky()
  for _ in 0..4 { tab.click("Measured") }
  expect tab.has_text(css(".next"), "Wind the cable to 62.2°, the long way around.")
}

test "someone who goes by the card alone faces each star, and stays within the cable" {
  turn = each(-260, -100, 260)
  var setup = plain_setup()
  setup.park = pose(turn, 80)
  tab = open_real_sky(setup: setup)
  var wound = F64(turn)
  for _ in 0..5 {
    card = tab.texts(css(".next"))[0]
    (azimuth, cable) = (angle_after(card, "azimuth "), angle_after(card, "cable to "))
    expect cable.abs() <= 270.0 and cable.floor_mod(360.0).is_near(azimuth, 0.11)
    expect card.contains("the long way around") == ((cable - wound).abs() > 180.0)
    wound = cable
    tab.click("Measured")
  }
}

fn angle_after(card: Str, words: Str) -> F64 {
  rest = card.cut_text(words).1 else panic("the card doesn't say “{words}”")
  rest.cut_text("°").0.to_float() else panic("an angle follows “{words}”")
}
