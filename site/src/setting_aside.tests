// Set aside, Measure again and Count again, on the page.
import test_tabs { BrowserTab, css, role }
import ./page_helpers { card_title, figures, open_panel, saved_run, store_run, type_offset }
import ./results_helpers { correct, csv_row, fit_summary, record_rows, suspect_marks, terms }
import ./rules/fixtures { cloud_over, rehearsal }
import ./rules/setup { Setup }
import ./rules/twelve_stars { arcseconds, measured_with, slipped_offsets }

with test_tabs

fn sampled_patches(tab: BrowserTab) -> Int {
  (tab.attribute(css(".sampled"), "d") else "").bytes.count(letter => letter == 'Z')
}

test "a visit that's set aside keeps its place, but leaves the fit and the sampled sky" {
  slipped = measured_with(slipped_offsets())
  tab = open_panel("Results", slipped)
  expect figures(tab)[1] == "36%" and sampled_patches(tab) == 12
  tab.double_click("Set aside: Procyon, number 3")
  tab.reload()
  expect tab.texts(css(".tour tbody tr"))[2].starts_with("3 Procyon set aside 03:03:50")
  expect csv_row(tab, 3).ends_with(",set aside,-24.0,-6.0,")
  expect record_rows(tab)[2] == "3 Procyon set aside -24.0 -6.0"
  expect fit_summary(tab) == "Root mean square of 11 visits: before 40.0\u{2033}, after 1.0\u{2033}"
  expect terms(tab)[0] == "IA 44.4 ± 4.8" and suspect_marks(tab) == 0
  expect tab.texts(css(".marker.set-aside")) == ["3"] and tab.count(css("path.residual")) == 11
  expect figures(tab)[1] == "33%" and sampled_patches(tab) == 11
  expect card_title(tab) == "12 stars measured 1 set aside"
  tab.click("Count again: Procyon, number 3")
  expect saved_run(tab) == slipped and suspect_marks(tab) == 3
}

test "a star that's measured again is added at the end, and its first visit can't count too" {
  set_time_limit(120s)  // It takes over a dozen steps on a full record.
  tab = open_panel("Results", measured_with(slipped_offsets()))
  tab.click("Measure again: Procyon, number 3")
  expect card_title(tab) == "Procyon Next, 13 of 13" and tab.has_text(css(".where"), "03:21:43 UTC")
  expect tab.is_visible("Planned from Spica, the last star measured, at 03:20:36.")
  type_offset(tab, "24", "-7")
  tab.press("enter")
  tab.click("Count again: Procyon, number 3")
  expect tab.is_visible("That star has another visit that counts. Set that one aside first.")
  tab.click("Dismiss")
  expect record_rows(tab)[12].starts_with("13 Procyon 24.0 -7.0") and suspect_marks(tab) == 0
  expect tab.texts(css("[data-star=Procyon]")) == ["3", "13"] and tab.count(css(".missed")) == 0

  correct(tab, "Procyon, number 13", "25", "-7")
  expect record_rows(tab)[2] == "3 Procyon set aside -24.0 -6.0"
  expect csv_row(tab, 13).contains(",measured,25.0,-7.0,")
  for _ in 0..2 { tab.click("Undo") }
  expect tab.is_visible("The measurement of Procyon was taken back. Redo restores it.")
  tab.click("Undo")
  expect saved_run(tab) == measured_with(slipped_offsets())
}

test "a suspect repeat goes by its own number, and not by its star's first" {
  tab = open_panel("Results", measured_with(slipped_offsets()))
  tab.click("Measure again: Procyon, number 3")
  type_offset(tab, "-24", "-6")
  tab.press("enter")
  expect tab.is_visible(
    "Procyon, number 13, is suspect. Its residual is 38.4\u{2033}, against a median of 5.6\u{2033}."
  )
  expect record_rows(tab)[12].starts_with("13 Procyon suspect") and suspect_marks(tab) == 3
  expect record_rows(tab)[2] == "3 Procyon set aside -24.0 -6.0"
}

test "a repeat that has no room, or is behind cloud, is named as a pin that's left out" {
  var run = measured_with(slipped_offsets())
  is_cloudy = each(false, true)
  run.apply(
    if is_cloudy {
      :paint(cloud_over(run.measured[2], radius: 25.0), rehearsal)
    } else {
      :set_up(Setup { ..run.setup, max_stars: 12 }, run.setup)
    }
  )
  tab = open_panel("Results", run)
  tab.click("Measure again: Procyon, number 3")
  reason = if is_cloudy { "isn't in view" } else { "couldn't be fitted in" }
  expect tab.has_text(css(".missed"), "Procyon is pinned, but {reason}")
  expect card_title(tab) == "12 stars measured 1 set aside"
}

test "Measure again and Count again keep the next star next" {
  tab = open_panel("Results", measured_with([none, none]))
  for (button, stops_at_sirius) in [("Measure again", 2), ("Count again", 1)] {
    type_offset(tab, "24", "-6")
    tab.click("{button}: Sirius, number 2")
    expect card_title(tab).starts_with("Procyon") and tab.has_text(css(".where"), "03:03:50 UTC")
    expect tab.is_visible("Planned from Sirius, the last star measured, at 03:03:23.")
    expect tab.count(css("[data-star=Sirius]")) == stops_at_sirius and tab.value("Up") == "-6"
  }
}

test "the star list can pin a star that's set aside, and gives the stop that counts" {
  tab = open_panel("Results", measured_with(slipped_offsets()))
  row = css(".star-list tbody tr:has([aria-label='Pin Procyon'])")
  tab.click("Set aside: Procyon, number 3")
  tab.click(role(:tab, "Stars"))
  expect tab.texts(row)[0].ends_with(" 3 Go next")
  tab.click("Pin Procyon")
  expect card_title(tab) == "Procyon Next, 13 of 13" and tab.texts(row)[0].ends_with(" 13 Go next")
  tab.click(role(:tab, "Tour"))
  expect tab.count(css(".tour tbody tr")) == 13
}

test "Measure again says so when its star has left the list" {
  var run = measured_with([none])
  run.apply(:use_stars(run.stars[1..]))
  tab = open_panel("Results", run)
  tab.click("Measure again: Suhail, number 1")
  expect tab.is_visible("Suhail is no longer in the list, so it can't be toured again.")
  expect record_rows(tab) == ["1 Suhail set aside"]
}

test "the record's widest rows fit a phone" {
  var offsets = slipped_offsets()
  offsets[11] = arcseconds(-3600, -3600)
  tab = open_panel("Results", measured_with(offsets))
  tab.resize(390, 800)
  tab.click("Set aside: Miaplacidus, number 9")
  expect not tab.overflows_horizontally(css(".record"))
}

test "a press doesn't land on the visit that another tab has given the same number" {
  tab = open_panel("Results", measured_with([none, none]))
  var newer = measured_with([none])
  newer.apply(:skip("Sirius", rehearsal))
  newer.apply(:measure(newer.tour().visits[0], none, rehearsal))
  store_run(tab, newer, is_heard: false)
  tab.click("{each("Set aside", "Measure again")}: Sirius, number 2")
  expect saved_run(tab) == newer and tab.screen().contains("The record was changed in another tab.")
  expect record_rows(tab)[1] == "2 {newer.measured[1].star.name}"
}
