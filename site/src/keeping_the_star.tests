// Cloud, pins and Wait 1 min, while a star is being measured.
import test_tabs { BrowserTab, css, role }
import ./page_helpers { card_says, open_run_at, saved_run }
import ./rules/angles { Direction }
import ./rules/invented
import ./rules/run { Run }
import ./rules/samples { rehearsal, toward }
import ./rules/spot { Spot }
import ./rules/visit { Visit }
import ./twelve_stars { arcseconds, example_setup, measured_with, type_offset, typed }

with test_tabs

fn dab_cloud(tab: BrowserTab, place: Direction) {
  spot = Spot.showing(place)
  tab.click("Cloud")
  tab.point_at(css("#chart"), spot.x, spot.y)
  tab.pointer_down()
  tab.pointer_up()
}

test "cloud and a pin elsewhere leave the star that's being measured, and what's typed for it" {
  set_time_limit(120s)
  var run = Run(example_setup(), invented.stars())
  for visit in run.tour().visits[..5] { run.apply(:measure(visit, none, rehearsal)) }
  tab = open_run_at("03:07:00", run)
  tab.click(role(:tab, "Stars"))
  tab.type(css("input[type=search]"), "Isomia")
  type_offset(tab, "5", "5")
  dab_cloud(tab, toward(68, 36))
  expect not saved_run(tab).clouds.cells.is_empty()
  expect card_says(tab, "Lumeka", "03:06:24", cable: "-73.5°") and typed(tab) == "5|5"

  for (button, pins) in [("Clear the sky", 0), ("Pin Isomia", 1), ("Pin Isomia", 0)] {
    tab.click(button)
    expect saved_run(tab).clouds.cells.is_empty() and tab.count(css(".marker.pinned")) == pins
    expect card_says(tab, "Lumeka", "03:06:24", cable: "-73.5°") and typed(tab) == "5|5"
  }

  tab.click(role(:button, "Measured"))
  expect saved_run(tab).measured
    == run.measured + [Visit { ..run.tour().visits[0], offset: arcseconds(5, 5) }]
}

fn measuring_procyon() -> BrowserTab {
  tab = open_run_at("03:04:20", measured_with([none, none]))
  type_offset(tab, "5", "5")
  tab
}

test "Wait 1 min keeps the star that's being measured, and what's typed for it" {
  set_time_limit(120s)
  tab = measuring_procyon()
  tab.click("Wait 1 min")
  expect card_says(tab, "Procyon", "03:04:49", cable: "-31.8°") and typed(tab) == "5|5"
  expect tab.is_visible("Planned from Sirius, the last star measured, at 03:04:23.")
}

test "cloud on the star that's being measured takes it off the card" {
  set_time_limit(120s)
  tab = measuring_procyon()
  dab_cloud(tab, Direction { azimuth: 328_600, altitude: 49_900 })
  expect card_says(tab, "Canopus", "03:04:02") and typed(tab) == "|"
}
