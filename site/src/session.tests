import json
import test_tabs { BrowserTab, css, open_tab }
import ./page_helpers { open_real_sky }

with test_tabs

const save_failed = "Your latest changes aren't saved. Download the CSV before you leave."
const out_of_date = "The run was changed in another tab, so that can't be undone or redone."

fn saved_run(tab: BrowserTab) -> Run { json.decode<Run>(tab.stored(:local, "run") else "") }

fn saved_record(tab: BrowserTab) -> List<Text> {
  saved_run(tab).measured.map(visit => visit.star.name)
}

fn shown_rows(tab: BrowserTab) -> List<Text> { tab.texts(css(".tour tbody tr:has(.measured)")) }

fn shown_record(tab: BrowserTab) -> List<Text> {
  shown_rows(tab).map(row => Text(row.words().list()[1]))
}

// A tab that the browser has frozen doesn't hear what another one saves.
fn measure_unheard(tab: BrowserTab, name: Str) {
  var elsewhere = saved_run(tab)
  elsewhere.apply(:measure(name))
  tab.store(:local, "run", json.encode(elsewhere), is_heard: false)
}

test "Undo and Redo don't erase a measurement that this tab hasn't heard of" {
  tab = open_real_sky()
  for button in ["Measured", "Wait 1 min", "Undo"] { tab.click(button) }
  measure_unheard(tab, "Canopus")
  tab.click(each("Undo", "Redo"))
  expect saved_record(tab) == ["Sirius", "Canopus"] and shown_record(tab) == ["Sirius", "Canopus"]
  expect tab.is_visible(out_of_date) and tab.is_disabled("Undo") and tab.is_disabled("Redo")
}

test "undoing a change keeps an unheard measurement that came before it" {
  tab = open_real_sky()
  tab.click("Measured")
  measure_unheard(tab, "Canopus")
  button = each("Skip", "New run")
  tab.click(button)
  if button == "New run" { tab.click("Start over") }
  tab.click("Undo")
  expect saved_record(tab) == ["Sirius", "Canopus"] and tab.is_disabled("Undo")
}

test "while saves fail, the page says so and keeps the record, which the next save then has" {
  tab = open_real_sky()
  tab.click("Measured")
  expect not tab.is_visible(save_failed)
  tab.set_storage_full(true)
  for button in ["Measured", "Measured", "Undo", "Redo"] {
    tab.click(button)
    expect tab.is_visible(save_failed) and saved_record(tab) == ["Sirius"]
  }

  tab.click("Download as CSV")
  expect tab.downloads()[0].text().lines().count(line => line.contains("measured")) == 3
  tab.set_storage_full(false)
  tab.click("Measured")
  expect not tab.is_visible(save_failed)
  tab.reload()
  expect shown_record(tab) == ["Sirius", "Canopus", "Achernar", "Diphda"]
}

test "a saved record that's out of order is reported, and set aside by the next save" {
  tab = open_real_sky()
  for _ in 0..2 { tab.click("Measured") }
  damaged = json.encode(saved_run(tab)).replace(`"second":34,`, `"second":3000,`)
  tab.store(:local, "run", damaged)
  tab.reload()
  expect tab.is_visible("The run saved in this browser couldn't be read.")
  expect shown_record(tab) == []
  tab.click("Measured")
  expect tab.stored(:local, "run.unread") == damaged
}

test "a tab whose save failed doesn't erase what another has measured since" {
  set_time_limit(120s)
  first = open_real_sky()
  first.set_storage_full(true)
  first.click("Skip")
  first.click("Wait 1 min")
  first.set_storage_full(false)
  second = open_tab("/")
  second.click("Measured")
  for button in ["Undo", "Redo", "Measured"] {
    first.click(button)
    expect saved_record(second) == ["Sirius"] and first.is_visible(save_failed)
  }

  // Once it has nothing unsaved, it takes the other tab's run.
  for _ in 0..3 { first.click("Undo") }
  expect shown_record(first) == ["Sirius"] and not first.is_visible(save_failed)
}
