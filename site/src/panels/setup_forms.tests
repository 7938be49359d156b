import test_tabs { css, open_tab }
import ../page_helpers { figures, fill_in, is_on_tour, open_real_sky, open_run, saved_run }
import ../rules/twelve_stars { twelve_stars }

with test_tabs

test "another latitude, hour or length gives another tour" {
  tab = open_real_sky()
  tab.click("Site and time")
  fill_in(tab, "Length", "30")
  expect is_on_tour(tab, "Diphda") and not is_on_tour(tab, "Regulus")
  fill_in(tab, "Time", "04:00")
  expect is_on_tour(tab, "Regulus") and not is_on_tour(tab, "Diphda")
  fill_in(tab, "Latitude", "40")
  expect is_on_tour(tab, "Polaris") and not is_on_tour(tab, "Canopus")
  fill_in(tab, "Date", "2027-07-09")
  expect figures(tab)[0] == "1"
}

// Sirius is 55.4° away by then, which takes 111 seconds, and 5 to settle.
test "a slower motor reaches the first star later" {
  tab = open_real_sky()
  tab.click("Telescope")
  fill_in(tab, "Azimuth speed", "0.5")
  expect tab.has_text(css(".where"), "03:01:56 UTC · azimuth 55.4°")
}

test "the altitude and cable limits each rule stars out" {
  tab = open_real_sky()
  tab.click("Telescope")
  fill_in(tab, "Lowest altitude", "30")
  expect figures(tab)[0] == "3" and tab.attribute(css(".lowest"), "r") == "60"
  fill_in(tab, "Cable from", "0")
  fill_in(tab, "Cable to", "200")
  expect figures(tab)[0] == "2" and not is_on_tour(tab, "Achernar")
  fill_in(tab, "Highest altitude", "60")
  expect tab.is_visible("No star can be reached") and figures(tab) == ["0", "0%", "–", "0:00"]
}

test "a bad entry is explained, and the field goes back to what's in force" {
  tab = open_real_sky()
  tab.click("Telescope")
  fill_in(tab, "Azimuth speed", "0")
  expect tab.is_visible("“Azimuth speed” has to be from 0.25 to 90.")
  tab.type("Settling time", "")
  tab.click("Measured")
  fill_in(tab, "Cable to", "40")
  expect tab.is_visible("That would leave the telescope beyond its cable limit.")
  expect tab.value("Azimuth speed") == "2" and tab.value("Cable to") == "270"
  expect tab.value("Settling time") == "5"
}

test "a number that isn't whole, or that clashes with another, is refused with its own reason" {
  run = twelve_stars()
  tab = open_run(run)
  for (panel, field, text, reason) in [
    ("Site and time", "Length", "30.5", "“Length” has to be a whole number."),
    ("Telescope", "Lowest altitude", "86", "The lowest altitude has to be below the highest."),
    ("Telescope", "Cable from", "270", "“Cable from” has to be less than “Cable to”."),
    ("Telescope", "Cable from", "0", "“Parked at” has to be within the cable's limits."),
  ] {
    tab.click(panel)
    in_force = tab.value(field)
    fill_in(tab, field, text)
    expect tab.is_visible(reason) and tab.value(field) == in_force and saved_run(tab) == run
    tab.click("Dismiss")
  }
}

test "the start can be set to now, until a star is measured" {
  tab = open_tab("/")
  tab.click("Site and time")
  expect tab.value("Date") == "2027-03-02" and tab.value("Time") == "03:00"
  tab.click("Start now")
  expect tab.value("Date") == "2027-03-01" and tab.value("Time").starts_with("09:0")
  tab.click("Measured")
  expect ["Latitude", "Longitude", "Date", "Time", "Start now"].all(it => tab.is_disabled(it))
}

test "a year for which the stars can't be placed is refused" {
  tab = open_real_sky()
  tab.click("Site and time")
  fill_in(tab, "Date", "9027-01-09")
  expect tab.has_text(css("header"), "on 2027-01-09")
  expect tab.screen().contains("The year has to be from 1900 to 2100.")
}
