// Which changes keep the next star on the card, with what has been typed for it.
import test_tabs { BrowserTab, css, role }
import ./page_helpers { card_says, click_at, fill_in, open_run_at, saved_run, type_offset, typed }
import ./rules/angles { Direction }
import ./rules/fixtures { rehearsal, toward }
import ./rules/invented
import ./rules/run { Run }
import ./rules/setup { Setup }
import ./rules/spot { Spot }
import ./rules/twelve_stars { arcseconds, example_setup, measured_with }
import ./rules/visit { Visit }

with test_tabs

fn dab_cloud(tab: BrowserTab, place: Direction) {
  spot = Spot.showing(place)
  tab.click("Cloud")
  click_at(tab, spot.x, spot.y)
}

test "cloud and a pin elsewhere leave the star that's being measured, and what's typed for it" {
  var run = Run(example_setup(), invented.stars())
  for visit in run.tour().visits[..5] { run.apply(:measure(visit, none, rehearsal)) }
  tab = open_run_at("03:07:00", run)
  tab.click(role(:tab, "Stars"))
  tab.type(css("input[type=search]"), "Isomia")
  type_offset(tab, "5", "5")
  dab_cloud(tab, toward(68, 36))
  expect not saved_run(tab).clouds.cells.is_empty()
  expect card_says(tab, "Lumeka", "03:06:24", cable: "-73.5°") and typed(tab) == "5|5"

  for (button, pins) in [("Clear the sky", 0), ("Pin Isomia", 1), ("Pin Isomia", 0)] {
    tab.click(button)
    expect saved_run(tab).clouds.cells.is_empty() and tab.count(css(".marker.pinned")) == pins
    expect card_says(tab, "Lumeka", "03:06:24", cable: "-73.5°") and typed(tab) == "5|5"
  }

  tab.click(role(:button, "Measured"))
  expect saved_run(tab).measured
    == run.measured + [Visit { ..run.tour().visits[0], offset: arcseconds(5, 5) }]
}

fn measuring_procyon() -> BrowserTab {
  tab = open_run_at("03:04:20", measured_with([none, none]))
  type_offset(tab, "5", "5")
  tab
}

test "Wait 1 min keeps the star that's being measured, and what's typed for it" {
  tab = measuring_procyon()
  tab.click("Wait 1 min")
  expect card_says(tab, "Procyon", "03:04:49", cable: "-31.8°") and typed(tab) == "5|5"
  expect tab.is_visible("Planned from Sirius, the last star measured, at 03:04:23.")
}

test "cloud on the star that's being measured takes it off the card" {
  tab = measuring_procyon()
  dab_cloud(tab, Direction { azimuth: 328_600, altitude: 49_900 })
  expect card_says(tab, "Canopus", "03:04:02") and typed(tab) == "|"
}

test "a pin doesn't take the last place from the star that's being measured, and is named" {
  var run = measured_with([none, none])
  run.apply(:set_up(Setup { ..run.setup, max_stars: 3 }, run.setup))
  tab = open_run_at("03:04:20", run)
  tab.click(role(:tab, "Stars"))
  tab.click("Pin Miaplacidus")
  expect saved_run(tab).tour().visits == run.tour().visits
  expect tab.is_visible("Miaplacidus is pinned, but couldn't be fitted in while it's in view.")
}

test "Unskip leaves the next star, but a repeat goes with its pin" {
  var run = measured_with([none, none])
  run.apply(:skip("Canopus", rehearsal))
  run.apply(:amend(0, :set_aside, run.measured))
  run.apply(:go_next("Suhail", rehearsal))
  tab = open_run_at("03:04:20", run)
  tab.click(role(:tab, "Stars"))
  tab.click("Unskip Canopus")
  expect saved_run(tab).tour().visits[0] == run.tour().visits[0]
  tab.click("Pin Suhail")
  expect saved_run(tab).tour().visits.size == 10 and not tab.has_text(css(".next h2"), "Suhail")
}

// Sirius is planned until 03:03:23.
test "Skip keeps the following star only in a late run, and a rehearsed wait plans afresh" {
  (pressed_at, button, star, arrival, start) = each(
    ("03:03:00", "Skip", "Canopus", "03:04:02", "03:03:23"),
    ("03:04:20", "Skip", "Rigel", "03:04:49", "03:04:20"),
    ("02:00:00", "Wait 1 min", "Canopus", "03:05:02", "03:04:23"),
  )
  tab = open_run_at(pressed_at, measured_with([none, none]))
  tab.click(button)
  expect card_says(tab, star, arrival)
  expect tab.is_visible("Planned from Sirius, the last star measured, at {start}.")
}

test "pinning the next star, or setting another aside, leaves its visit and what's typed" {
  (panel, button) = each(("Stars", "Pin Procyon"), ("Results", "Set aside: Suhail, number 1"))
  tab = measuring_procyon()
  tab.click(role(:tab, panel))
  tab.click(button)
  expect tab.is_enabled("Undo") and card_says(tab, "Procyon", "03:03:50") and typed(tab) == "5|5"
}

test "a setup entry replans the whole tour even in a live run, which may swap the star" {
  (panel, field, text, star, arrival, offset) = each(
    ("Site and time", "Sampled within", "10", "Procyon", "03:03:50", "5|5"),
    ("Telescope", "Settling time", "6", "Canopus", "03:04:03", "|"),
  )
  tab = measuring_procyon()
  tab.click(role(:tab, panel))
  fill_in(tab, field, text)
  expect tab.value(field) == text and card_says(tab, star, arrival) and typed(tab) == offset
}
