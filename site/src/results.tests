// What the page makes of the offsets.
import test_tabs { css, role }
import ./page_helpers { open_panel, saved_run, type_offset }
import ./results_helpers { correct, csv_row, fit_summary, record_rows, suspect_marks, terms }
import ./rules/fixtures { rehearsal }
import ./rules/run { Run }
import ./rules/sky { Star }
import ./rules/twelve_stars {
  KnownStar, arcseconds, example_setup, good_offsets, measured_with, slipped_offsets, twelve_stars,
}

with test_tabs

test "the fit comes with the tenth offset, and is the same after a reload" {
  set_time_limit(180s)  // It types twelve offsets, and reads everything back twice.
  tab = open_panel("Results", twelve_stars())
  var summaries: List<Text> = [fit_summary(tab)]
  for star in KnownStar.all {
    type_offset(tab, "{star.across}", "{star.up}")
    tab.press("enter")
    summaries.push(fit_summary(tab))
  }

  expect summaries[0] == "10 more offsets are needed for a fit."
  expect summaries[9] == "1 more offset is needed for a fit."
  expect summaries[10] == "Root mean square of 10 visits: before 36.9\u{2033}, after 0.8\u{2033}"
  for is_reloaded in [false, true] {
    if is_reloaded { tab.reload() }
    expect csv_row(tab, 3).ends_with(",measured,24.0,-6.0,0.9")
    expect record_rows(tab).size == 12 and record_rows(tab)[2] == "3 Procyon 24.0 -6.0 0.9"
    expect fit_summary(tab)
      == "Root mean square of 12 visits: before 38.9\u{2033}, after 1.0\u{2033}"
    expect suspect_marks(tab) == 0
    expect terms(tab) == [
      "IA 45.9 ± 4.6", "IE -24.0 ± 0.9", "CA 7.2 ± 6.8", "NPAE -4.4 ± 5.5", "AN 12.4 ± 0.3",
      "AW -8.3 ± 0.3", "TF 18.3 ± 1.3",
    ]
  }
}

test "the same offset everywhere is just CA and IE, and clearing one of ten takes the fit away" {
  tab = open_panel("Results", measured_with(List.filled(10, arcseconds(10, -20)) + [none, none]))
  expect fit_summary(tab) == "Root mean square of 10 visits: before 22.4\u{2033}, after 0.0\u{2033}"
  expect terms(tab) == [
    "IA 0.0 ± 0.0", "IE -20.0 ± 0.0", "CA 10.0 ± 0.0", "NPAE 0.0 ± 0.0", "AN 0.0 ± 0.0",
    "AW 0.0 ± 0.0", "TF 0.0 ± 0.0",
  ]
  expect suspect_marks(tab) == 0 and tab.count(css("path.residual")) == 10
  expect record_rows(tab)[9..] == ["10 Acrux 10.0 -20.0 0.0", "11 Denebola", "12 Spica"]

  correct(tab, "Suhail, number 1", "", "")
  expect fit_summary(tab) == "1 more offset is needed for a fit." and terms(tab) == []
  expect record_rows(tab)[..2] == ["1 Suhail", "2 Sirius 10.0 -20.0"]
  expect tab.count(css("path.residual, .scale")) == 0
}

test "at the pole, stars of one declination can't settle the terms" {
  var setup = example_setup()
  setup.night.latitude = -90.0
  var run = Run(setup, List.filled_by(10, i => Star { name: "S{i}", ra: F64(36 * i), dec: -50.0 }))
  for i, visit in run.tour().visits {
    run.apply(:measure(visit, arcseconds(if i == 3 { 500 } else { i }, -20), rehearsal))
  }

  tab = open_panel("Results", run)
  expect fit_summary(tab).starts_with("These stars' places can't settle the terms.")
  expect suspect_marks(tab) == 0
  expect terms(tab) == [] and csv_row(tab, 4).ends_with(",measured,500.0,-20.0,")
}

test "a slipped sign is suspect whichever tab is open, until it's corrected" {
  notice =
    "Procyon, number 3, is suspect. Its residual is 36.7\u{2033}, against a median of 5.2\u{2033}."
  slipped = measured_with(slipped_offsets())
  tab = open_panel("Results", slipped)
  for panel in ["Tour", "Horizon", "Results"] {
    tab.click(role(:tab, panel))
    expect tab.is_visible(notice)
  }

  expect fit_summary(tab)
    == "Root mean square of 12 visits: before 38.9\u{2033}, after 12.0\u{2033}"
  expect suspect_marks(tab) == 3 and record_rows(tab)[2] == "3 Procyon suspect -24.0 -6.0 36.7"
  expect tab.attribute(css("#chart .suspect"), "cx")
    == tab.attribute(css("[data-star=Procyon] circle"), "cx")

  correct(tab, "Procyon, number 3", "24", "-6")
  expect saved_run(tab) == measured_with(good_offsets()) and suspect_marks(tab) == 0
  expect fit_summary(tab) == "Root mean square of 12 visits: before 38.9\u{2033}, after 1.0\u{2033}"
  tab.click("Undo")
  expect saved_run(tab) == slipped and tab.is_visible(notice)
}

test "the suspect has its own number, when an earlier visit has no offset" {
  var offsets = slipped_offsets()
  offsets[0] = none
  tab = open_panel("Results", measured_with(offsets))
  expect tab.has_text(css(".suspect-notice"), "Procyon, number 3, is suspect.")
  expect record_rows(tab)[2].starts_with("3 Procyon suspect")
}
