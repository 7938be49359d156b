import test_tabs { css }
import ../page_helpers { figures, is_on_tour, open_panel, real_sky }
import ../rules/fixtures { plain_setup }
import ../rules/setup { Setup }

with test_tabs

test "the list gives each star's altitude and stop, highest first" {
  tab = open_panel("Stars", real_sky())
  expect tab.texts(css(".star-list tbody tr:has(td button)")) == [
    "Sirius -1.5 68.1° 1 Go next",
    "Canopus -0.7 65.5° 2 Go next",
    "Achernar 0.5 42.2° 3 Go next",
    "Diphda 2.0 24.6° 4 Go next",
    "Regulus 1.4 10.9° 5 Go next",
    "Polaris 2.0 -29.7° Go next",
  ]
}

test "a pin that can't be kept is explained" {
  tab = open_panel("Stars", real_sky())
  tab.click("Pin Polaris")
  expect tab.has_text(css(".missed"), "Polaris is pinned, but isn't in view")
  expect not is_on_tour(tab, "Polaris")
  tab.click("Unpin Polaris")
  expect tab.count(css(".missed")) == 0
}

test "a skipped star can be brought back" {
  tab = open_panel("Stars", real_sky())
  tab.click("Skip")
  expect not is_on_tour(tab, "Sirius")
  tab.click("Unskip Sirius")
  expect is_on_tour(tab, "Sirius")
}

test "a pin that there's no room for is explained" {
  tab = open_panel("Stars", real_sky(setup: Setup { ..plain_setup(), max_stars: 1 }))
  tab.click("Pin Sirius")
  tab.click("Pin Diphda")
  expect tab.is_visible("Sirius is pinned, but couldn't be fitted in while it's in view.")
  expect is_on_tour(tab, "Diphda") and figures(tab)[0] == "1"
}
