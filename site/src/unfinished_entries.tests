// A click on the card, while an entry in the setup has been typed without Enter.
import test_tabs { BrowserTab, css, open_tab, role }
import ./page_helpers {
  card_says, fill_in, open_panel, open_run, open_run_at, saved_run, store_run,
}
import ./rules/angles { degree }
import ./rules/refusal { Refusal }
import ./rules/run { Run }
import ./rules/twelve_stars { example_setup, measured_with, twelve_stars }

with test_tabs

fn begin_entry(tab: BrowserTab, panel: Str, field: Str, text: Str) {
  tab.click(role(:tab, panel))
  tab.type(field, text)
}

test "Measured records the star that was shown, and then a typed cable limit is in force" {
  tab = open_run(measured_with([none, none]))
  begin_entry(tab, "Telescope", "Cable from", "-150")
  tab.click("Measured")
  run = saved_run(tab)
  expect run.measured[2..].map(it => (it.star.name, it.arrival.second)) == [("Procyon", 230)]
  expect run.setup.mount.min_turn == -150 * degree and tab.value("Cable from") == "-150"
  expect run.tour().visits.size == 9
  expect run.tour().visits.all(it => it.arrival.pose.turn >= -150 * degree)
  tab.click("Undo")
  expect saved_run(tab) == measured_with([none, none, none]) and tab.value("Cable from") == "-270"
}

test "a typed limit that the star just measured is beyond is refused" {
  tab = open_run(twelve_stars())
  begin_entry(tab, "Telescope", "Cable from", "-150")
  tab.click("Measured")
  expect saved_run(tab).measured.map(it => (it.star.name, it.arrival.pose.turn))
    == [("Suhail", -189_761)]
  expect tab.is_visible("That would leave the telescope beyond its cable limit.")
  expect tab.value("Cable from") == "-270"
}

test "Catch up doesn't send the telescope under a typed altitude limit" {
  tab = open_run_at("03:05:00", measured_with([none, none]))
  begin_entry(tab, "Telescope", "Lowest altitude", "55")
  tab.click("Catch up")
  expect tab.has_text(css(".next h2"), "Alphard")
  expect saved_run(tab).tour().visits.all(it => it.arrival.pose.altitude >= 55 * degree)
}

// There's an entry under each tab, and one for each way of being refused.
table Entry   | panel: Str      | field: Str                      | text: Str {
  site        | "Site and time" | "Latitude"                      | "-25"
  too_short   | "Site and time" | "Length"                        | "1"
  motor       | "Telescope"     | "Azimuth speed"                 | "0.5"
  blank       | "Telescope"     | "Settling time"                 | ""
  ridge       | "Horizon"       | "Up to altitude, obstruction 1" | "80"
  steep_ridge | "Horizon"       | "Up to altitude, obstruction 2" | "91"
}

fn outcome(tab: BrowserTab, field: Str) -> (Run, Text, List<Text>) {
  (saved_run(tab), tab.value(field), tab.texts(css("[data-kind]")))
}

// With one star, Measured and Skip also take the card's buttons away.
test "whatever is typed, a click on the card does as that click and then Enter would" {
  set_time_limit(300s)  // It makes six entries in each of two browsers.
  (button, stars) = each(
    ("Measured", 12),
    ("Measured", 1),
    ("Skip", 12),
    ("Skip", 1),
    ("Wait 1 min", 12),
    ("Catch up", 12),
  )
  run = Run(example_setup(), twelve_stars().stars[..stars])
  hasty = open_run_at("03:05:00", run)
  careful = open_tab("/", browser: "other")
  for entry in Entry.all {
    // Measured locks the site, which has its own test below.
    if button == "Measured" and entry == :site { continue }
    for tab in [hasty, careful] {
      store_run(tab, run)
      tab.click(role(:tab, entry.panel))
    }

    hasty.type(entry.field, entry.text)
    hasty.click(button)
    careful.click(button)
    fill_in(careful, entry.field, entry.text)
    expect outcome(hasty, entry.field) == outcome(careful, entry.field)
    for tab in [hasty, careful] { tab.click("Undo") }
    expect outcome(hasty, entry.field) == outcome(careful, entry.field)
  }
}

test "a latitude that the first measurement locks out is refused, and its field goes back" {
  tab = open_run(twelve_stars())
  begin_entry(tab, "Site and time", "Latitude", "-25")
  tab.click("Measured")
  expect saved_run(tab) == measured_with([none]) and tab.value("Latitude") == "-30.24"
  expect tab.is_visible(Refusal.night_has_begun.reason)
}

// A date or a time is entered as soon as it's whole. The browser words the reason.
test "a date or a time that's half erased is refused, and its field goes back" {
  (field, in_force) = each(("Date", "2027-03-02"), ("Time", "03:00"))
  tab = open_panel("Site and time", twelve_stars())
  for button in ["Wait 1 min", "Measured"] {
    tab.press_in(field, "backspace")
    expect tab.value(field) == "" and tab.count(role(:alert)) == 0
    tab.click(button)
    expect tab.value(field) == in_force and tab.has_text(role(:alert), "{field}: ")
    tab.click("Dismiss")
  }

  expect saved_run(tab).setup == example_setup() and saved_run(tab).measured.size == 1
}

test "a click that misses the buttons, or that's refused, still enters what's typed" {
  tab = open_run(twelve_stars())
  tab.type("Across", "5")
  for (target, limit) in [(css(".next h2"), 260), (css(".next .row"), 250), ("Measured", 240)] {
    begin_entry(tab, "Telescope", "Cable to", "{limit}")
    if target == css(".next .row") {
      tab.point_at(target, tab.bounding_box(target).width - 2.0, 2.0)
    }

    tab.click(target)
    expect saved_run(tab).setup.mount.max_turn == limit * degree
    expect saved_run(tab).measured == [] and saved_run(tab).marks.is_empty()
  }
}

test "the search box isn't an entry, so it keeps the focus and its text" {
  search = css("input[type=search]")
  tab = open_panel("Stars", twelve_stars())
  tab.type(search, "Rig")
  tab.click(role(:button, "Measured"))
  expect saved_run(tab) == measured_with([none]) and card_says(tab, "Sirius", "03:02:33")
  rows = tab.texts(css(".star-list tbody tr:has(td button)"))
  expect tab.is_focused(search) and rows.size == 1 and rows[0].starts_with("Rigel")
}
