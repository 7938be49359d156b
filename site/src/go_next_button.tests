// The Go next button under Stars, and what the page shows after a press.
import test_tabs { BrowserTab, css, role }
import ./page_helpers {
  card_says, card_title, fill_in, is_on_tour, open_panel, open_run, open_run_at, saved_run,
  store_run, type_offset,
}
import ./results_helpers { fit_summary, record_rows, terms }
import ./rules/angles { degree }
import ./rules/fixtures { cloud_over, rehearsal }
import ./rules/twelve_stars { arcseconds, example_setup, good_offsets, measured_with, twelve_stars }

with test_tabs

const from_the_park = "Planned from the parked position at 03:00:00."

fn go_next(tab: BrowserTab, star: Str) {
  tab.click(role(:tab, "Stars"))
  tab.click("Go next: {star}")
}

fn set(tab: BrowserTab, field: Str, value: Str) {
  tab.click(role(:tab, "Site and time"))
  fill_in(tab, field, value)
}

fn is_pinned(tab: BrowserTab, star: Str) -> Bool {
  tab.attribute("Pin {star}", "aria-pressed") == "true"
}

fn is_refused(tab: BrowserTab, why: Str) -> Bool {
  tab.is_visible("That star can't be next, since {why}.")
}

test "the chosen star is next and pinned, in one step that's saved" {
  set_time_limit(120s)  // It loads the page twice, and reads the whole timetable twice.
  tab = open_run(twelve_stars())
  timetable = tab.texts(css(".tour tbody tr"))
  type_offset(tab, "5", "5")
  go_next(tab, "Rigel")
  expect card_says(tab, "Rigel", "03:00:41", cable: "-78.7°") and tab.is_visible(from_the_park)
  expect tab.is_visible("03:00:41 UTC · azimuth 281.3° · altitude 34.1°")
  expect tab.value("Across") == "" and tab.value("Up") == ""
  expect is_pinned(tab, "Rigel") and is_on_tour(tab, "Suhail")
  tab.click("Undo")
  expect not is_pinned(tab, "Rigel") and tab.is_disabled("Undo")
  tab.click(role(:tab, "Tour"))
  expect tab.texts(css(".tour tbody tr")) == timetable
  tab.click("Redo")
  tab.reload()
  expect card_says(tab, "Rigel", "03:00:41", cable: "-78.7°")
}

test "it goes on from the last star measured, and measured stars have no Go next" {
  six = measured_with(List.filled(6, none))
  tab = open_panel("Stars", six)
  go_next(tab, "Acrux")
  expect card_title(tab) == "Acrux Next, 7 of 12"
    and card_says(tab, "Acrux", "03:10:51", cable: "151.1°")
  expect tab.is_visible("Planned from Alphard, the last star measured, at 03:09:38.")
  expect saved_run(tab).measured == six.measured
  for star in six.stars {
    expect tab.is_visible("Go next: {star.name}") != six.has_counted(star.name)
  }

  tab.click(role(:button, "Measured"))
  expect saved_run(tab).measured[..6] == six.measured
  expect saved_run(tab).measured[6].star.name == "Acrux"
  expect tab.is_visible("Planned from Acrux, the last star measured, at 03:11:41.")
}

test "it goes ahead of other pins, which stay" {
  tab = open_panel("Stars", twelve_stars())
  tab.click("Pin Pollux")
  for star in ["Rigel", "Canopus"] { go_next(tab, star) }
  expect card_says(tab, "Canopus", "03:00:21", cable: "-140.2°")
  for star in ["Pollux", "Rigel", "Canopus"] {
    expect is_pinned(tab, star) and is_on_tour(tab, star)
  }
}

test "it brings back a star that was skipped" {
  tab = open_panel("Stars", twelve_stars())
  tab.click("Skip")
  expect tab.is_visible("Unskip Suhail")
  go_next(tab, "Suhail")
  expect card_says(tab, "Suhail", "03:00:40", cable: "-189.8°")
  expect is_pinned(tab, "Suhail") and not tab.is_visible("Unskip Suhail")
}

test "it brings back a star that was set aside, and leaves that visit as it was" {
  tab = open_panel("Results", measured_with([arcseconds(24, -30), none]))
  tab.click("Set aside: Suhail, number 1")
  go_next(tab, "Suhail")
  expect card_title(tab) == "Suhail Next, 3 of 13"
    and card_says(tab, "Suhail", "03:04:25", cable: "-186.9°")
  tab.click(role(:tab, "Results"))
  expect record_rows(tab) == ["1 Suhail set aside 24.0 -30.0", "2 Sirius"]
}

test "in a run that has fallen behind, it starts from the real time, and one Undo takes that back" {
  tab = open_run_at("03:05:00", measured_with([none, none]))
  go_next(tab, "Regulus")
  expect card_says(tab, "Regulus", "03:05:54", cable: "23.9°")
  expect tab.is_visible("Planned from Sirius, the last star measured, at 03:05:00.")
  tab.click("Undo")
  expect card_says(tab, "Procyon", "03:03:50", cable: "-31.4°")
  expect tab.is_visible("Planned from Sirius, the last star measured, at 03:03:23.")
}

test "it's refused when the record is full, and takes the last place from a pin" {
  tab = open_run(measured_with([none, none]))
  set(tab, "At most", "2")
  go_next(tab, "Regulus")
  expect is_refused(tab, "the record has reached “At most”") and not is_pinned(tab, "Regulus")
  tab.click("Dismiss")
  set(tab, "At most", "3")
  tab.click(role(:tab, "Stars"))
  tab.click("Pin Pollux")
  go_next(tab, "Regulus")
  expect card_title(tab) == "Regulus Next, 3 of 3" and tab.has_text(css(".where"), "03:04:17 UTC")
  expect tab.texts(css(".missed p"))
    == ["Pollux is pinned, but couldn't be fitted in while it's in view."]
}

test "it's refused when the visit would end after the run, and leaves nothing to undo" {
  tab = open_run(twelve_stars())
  set(tab, "Length", "2")
  tab.reload()
  short = saved_run(tab)
  go_next(tab, "Regulus")
  expect is_refused(tab, "its visit would end after the run")
  expect saved_run(tab) == short and tab.is_disabled("Undo")
  go_next(tab, "Rigel")
  expect card_says(tab, "Rigel", "03:00:41", cable: "-78.7°")
  expect saved_run(tab).tour().visits[0].departure.second == 91
}

test "it doesn't send the telescope into cloud, or past the cable's limit" {
  var run = twelve_stars(), setup = example_setup()
  setup.mount.min_turn = -150 * degree
  run.apply(:paint(cloud_over(run.tour().visits[3], radius: 5.0), rehearsal))
  run.apply(:set_up(setup, run.setup))
  tab = open_panel("Stars", run)
  go_next(tab, "Rigel")
  expect is_refused(tab, "it would be too low, too high or hidden during its visit")
  expect saved_run(tab) == run
  tab.click("Dismiss")
  go_next(tab, "Suhail")
  expect card_title(tab).starts_with("Suhail Next") and tab.has_text(css(".where"), "03:02:31 UTC")
  expect tab.is_visible("Wind the cable to 171.7°, the long way around.")
}

test "it leaves the fit as it was, and keeps what's typed if the star was next already" {
  tab = open_panel("Results", measured_with(good_offsets()[..10]))
  fitted = (fit_summary(tab), terms(tab), record_rows(tab))
  type_offset(tab, "45", "7")
  go_next(tab, "Denebola")
  expect is_pinned(tab, "Denebola") and tab.value("Across") == "45"
  go_next(tab, "Spica")
  expect card_title(tab) == "Spica Next, 11 of 12"
  tab.click(role(:tab, "Results"))
  expect (fit_summary(tab), terms(tab), record_rows(tab)) == fitted and terms(tab).size == 7
}

test "a press is refused if another tab has since measured the star, or taken it off the list" {
  tab = open_panel("Stars", twelve_stars())
  var newer = twelve_stars()
  is_measured = each(true, false)
  newer.apply(
    if is_measured {
      :measure(newer.tour().visits[0], none, rehearsal)
    } else {
      :use_stars(newer.stars[1..])
    }
  )
  store_run(tab, newer, is_heard: false)
  tab.click("Go next: Suhail")
  why = if is_measured { "it has already been measured" } else { "it's no longer in the list" }
  expect is_refused(tab, why) and saved_run(tab) == newer and not tab.is_visible("Go next: Suhail")
}

// Sorted by stop, the chosen star's row moves to the top.
test "it works from the keyboard and keeps the focus, and a double click chooses one star" {
  tab = open_panel("Stars", twelve_stars())
  tab.resize(1280, 1200)
  tab.click("Stop")
  tab.focus("Pin Rigel")
  tab.press("shift+tab")
  tab.press(each("enter", "space"))
  expect card_title(tab).starts_with("Rigel") and tab.is_focused("Go next: Rigel")
  tab.press("ctrl+z")
  tab.double_click("Go next: Canopus")
  expect card_title(tab).starts_with("Canopus") and saved_run(tab).marks.keys() == ["Canopus"]
}

test "the widest rows fit a phone, and the help mentions the button" {
  var run = measured_with([none])
  run.apply(:skip("Miaplacidus", rehearsal))
  tab = open_panel("Stars", run)
  tab.resize(each(360, 390), 800)
  expect not tab.overflows_horizontally(css(".star-list"))
  expect not tab.overflows_horizontally(css(".star-list td:has([aria-label='Unskip Miaplacidus'])"))
  tab.click("Help")
  expect tab.has_text(css("dialog"), "press its Go next, under Stars")
}
