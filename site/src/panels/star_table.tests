import csv
import test_tabs { css, role }
import ../page_helpers { figures, is_on_tour, open_panel, real_sky }
import ../rules/fixtures { plain_setup }
import ../rules/setup { Setup }

with test_tabs

test "the list gives each star's altitude and stop, highest first" {
  tab = open_panel("Stars", real_sky())
  expect tab.texts(css(".star-list tbody tr:has(td button)")) == [
    "Sirius -1.5 68.1° 1 Go next",
    "Canopus -0.7 65.5° 2 Go next",
    "Achernar 0.5 42.2° 3 Go next",
    "Diphda 2.0 24.6° 4 Go next",
    "Regulus 1.4 10.9° 5 Go next",
    "Polaris 2.0 -29.7° Go next",
  ]
}

test "a pin that can't be kept is explained" {
  tab = open_panel("Stars", real_sky())
  tab.click("Pin Polaris")
  expect tab.has_text(css(".missed"), "Polaris is pinned, but isn't in view")
  expect not is_on_tour(tab, "Polaris")
  tab.click("Unpin Polaris")
  expect tab.count(css(".missed")) == 0
}

test "a skipped star can be brought back" {
  tab = open_panel("Stars", real_sky())
  tab.click("Skip")
  expect not is_on_tour(tab, "Sirius")
  tab.click("Unskip Sirius")
  expect is_on_tour(tab, "Sirius")
}

test "a list with a mistake changes nothing, and a good one keeps what's been measured" {
  tab = open_panel("Stars", real_sky())
  tab.click(role(:button, "Measured"))
  tab.click("Change list")
  tab.type("One star to a line", "Procyon, 07:39:18, +05:13:30\nAldebaran, 68.98")
  tab.click("Use this list")
  expect tab.has_text(css("dialog"), "Line 2: a star needs a name") and figures(tab)[0] == "5"
  tab.type("One star to a line", "Procyon, 07:39:18, +05:13:30")
  tab.click("Use this list")
  expect tab.texts(css(".next h2")) == ["Procyon Next, 2 of 2"]
  expect tab.attribute(css(".marker.measured"), "data-star") == "Sirius"
}

test "a list in decimal hours is taken once it says so, and the CSV has it in degrees" {
  list = "Sirius, 6.7525, -16.716\nCanopus, 6.3992, -52.696\nRegulus, 10.1395, 11.967"
  tab = open_panel("Stars", real_sky())
  tab.click("Change list")
  tab.type("One star to a line", list)
  tab.click("Use this list")
  expect tab.has_text(css("dialog .alert"), "Name their column ra_hours or ra_deg in a header")
  tab.type("One star to a line", "name, RA_hours, dec\n{list}")
  tab.click("Use this list")
  tab.click(role(:tab, "Tour"))
  tab.click("Download as CSV")
  expect csv.rows(tab.downloads()[0].text(), ',')[1][1..3].join(" ") == "Sirius 101.287500"
}

test "a list can come from a file, or be invented" {
  tab = open_panel("Stars", real_sky())
  tab.click("Change list")
  tab.add_file("stars.csv", "text/csv", "name,ra,dec\nAldebaran,68.98,16.509".bytes)
  tab.drop_files(css(".drop-zone"), ["stars.csv"])
  tab.click("Use this list")
  expect tab.texts(css(".next h2")) == ["Aldebaran Next, 1 of 1"]
  tab.click("Change list")
  tab.click("Use invented stars")
  expect tab.count(css(".marker")) > 50
}

test "a pin that there's no room for is explained" {
  tab = open_panel("Stars", real_sky(setup: Setup { ..plain_setup(), max_stars: 1 }))
  tab.click("Pin Sirius")
  tab.click("Pin Diphda")
  expect tab.is_visible("Sirius is pinned, but couldn't be fitted in while it's in view.")
  expect is_on_tour(tab, "Diphda") and figures(tab)[0] == "1"
}

test "a list that's half typed is still there, however its dialog was left" {
  tab = open_panel("Stars", real_sky())
  tab.click("Change list")
  tab.type("One star to a line", "Procyon, 07:39")
  way_out = each("Escape", "Cancel", "Use invented stars")
  if way_out == "Escape" { tab.press("escape") } else { tab.click(way_out) }
  for panel in ["Telescope", "Stars"] { tab.click(role(:tab, panel)) }
  tab.click("Change list")
  expect tab.value("One star to a line") == "Procyon, 07:39"
}
