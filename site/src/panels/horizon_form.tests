import test_tabs { css }
import ../page_helpers {
  click_times, figures, fill_in, is_on_tour, open_panel, open_real_sky, open_run, saved_run,
}
import ../rules/twelve_stars { example_setup, twelve_stars }

with test_tabs

test "an obstruction is drawn where it's entered, and hides a star until it's removed" {
  tab = open_real_sky()
  tab.click("Horizon")
  tab.click("Add an obstruction")
  fill_in(tab, "From azimuth, obstruction 1", "210")
  fill_in(tab, "To azimuth, obstruction 1", "230")
  expect figures(tab)[0] == "5"
  fill_in(tab, "Up to altitude, obstruction 1", "50")
  expect figures(tab)[0] == "4" and not is_on_tour(tab, "Achernar")
  expect (tab.attribute(css(".blocked"), "d") else "").starts_with("M20.00 34.64L")

  fill_in(tab, "Up to altitude, obstruction 1", "91")
  expect tab.is_visible("“Up to altitude” has to be from 0 to 90.")
  tab.click("Remove obstruction 1")
  expect is_on_tour(tab, "Achernar") and tab.is_visible("Nothing blocks the horizon.")
}

test "an azimuth can be 360 but no more, and an angle is kept to a thousandth of a degree" {
  (to, height) = ("To azimuth, obstruction 1", "Up to altitude, obstruction 1")
  tab = open_run(twelve_stars())
  tab.click("Horizon")
  fill_in(tab, to, "361")
  expect tab.is_visible("“To azimuth” has to be from 0 to 360.") and tab.value(to) == "125"
  fill_in(tab, to, "360")
  fill_in(tab, height, "24.0006")
  expect tab.value(to) == "360" and tab.value(height) == "24.001"
  ridge = saved_run(tab).setup.obstructions[0]
  expect (ridge.from, ridge.to, ridge.height) == (55_000, 360_000, 24_001)
}

test "a double click on an obstruction's ✕ removes one, but a third click removes the next" {
  (clicks, left) = each((1, 1), (2, 1), (3, 0))
  tab = open_panel("Horizon", twelve_stars())
  click_times(tab, "Remove obstruction 1", clicks)
  expect saved_run(tab).setup.obstructions == example_setup().obstructions[2 - left..]
}
