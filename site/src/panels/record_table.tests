import test_tabs { css }
import ../page_helpers { open_panel, saved_run, store_run }
import ../results_helpers { correct, record_rows }
import ../rules/fixtures { rehearsal }
import ../rules/offset { Offset }
import ../rules/twelve_stars { arcseconds, good_offsets, measured_with, twelve_stars }

with test_tabs

test "an offset is entered, corrected or cleared as one step, which changes nothing else" {
  (suhail, sirius) = (arcseconds(24, -30), arcseconds(16, -18))
  tab = open_panel("Results", measured_with([suhail, none]))
  expect record_rows(tab) == ["1 Suhail 24.0 -30.0", "2 Sirius"]
  correct(tab, "Sirius, number 2", "16", "-18")
  expect saved_run(tab) == measured_with([suhail, sirius])

  tab.click("Edit the offset of Suhail, number 1")
  expect tab.value(css("#edited-across")) == "24.0" and tab.value(css("#edited-up")) == "-30.0"
  tab.click("Clear the offset")
  correct(tab, "Sirius, number 2", "-1.25", "0")
  expect record_rows(tab) == ["1 Suhail", "2 Sirius -1.3 0.0"]
  correct(tab, "Sirius, number 2", "", "")
  versions: List<List<Offset?>> = [
    [none, none],
    [none, Offset { across: -13, up: 0 }],
    [none, sirius],
    [suhail, sirius],
  ]
  for offsets in versions {
    expect saved_run(tab) == measured_with(offsets)
    tab.click("Undo")
  }

  expect saved_run(tab) == measured_with([suhail, none]) and tab.is_disabled("Undo")
}

test "a bad entry is refused, and stays to be mended" {
  run = measured_with(good_offsets()[..1])
  tab = open_panel("Results", run)
  correct(tab, "Suhail, number 1", "24", "")
  expect tab.texts(css("dialog .alert")) == ["“Up” is blank. Fill in both fields, or neither."]
  expect tab.value(css("#edited-across")) == "24" and saved_run(tab) == run
}

const out_of_date = "The record was changed in another tab. Check it, and try again."

test "an entry doesn't land on a visit of another tab's new run, even one to the same star" {
  tab = open_panel("Results", measured_with([none, none]))
  tab.click("Edit the offset of Suhail, number 1")
  tab.type(css("#edited-across"), "1")
  tab.type(css("#edited-up"), "2")

  var newer = twelve_stars()
  if each(false, true) { newer.apply(:skip("Suhail", rehearsal)) }
  newer.apply(:measure(newer.tour().visits[0], none, rehearsal))
  store_run(tab, newer, is_heard: each(false, true))
  tab.click("Save")
  expect saved_run(tab) == newer and tab.is_visible(out_of_date) and record_rows(tab).size == 1
}
