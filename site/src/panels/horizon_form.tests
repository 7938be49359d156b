import test_tabs { css }
import ../page_helpers { figures, fill_in, is_on_tour, open_real_sky }

with test_tabs

test "an obstruction is drawn where it's entered, and hides a star until it's removed" {
  tab = open_real_sky()
  tab.click("Horizon")
  tab.click("Add an obstruction")
  fill_in(tab, "From azimuth, obstruction 1", "210")
  fill_in(tab, "To azimuth, obstruction 1", "230")
  expect figures(tab)[0] == "5"
  fill_in(tab, "Up to altitude, obstruction 1", "50")
  expect figures(tab)[0] == "4" and not is_on_tour(tab, "Achernar")
  expect (tab.attribute(css(".blocked"), "d") else "").starts_with("M20.00 34.64L")

  fill_in(tab, "Up to altitude, obstruction 1", "91")
  expect tab.is_visible("“Up to altitude” has to be from 0 to 90.")
  tab.click("Remove obstruction 1")
  expect is_on_tour(tab, "Achernar") and tab.is_visible("Nothing blocks the horizon.")
}
