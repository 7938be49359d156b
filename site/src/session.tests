import json
import random
import test_tabs { BrowserTab, css, open_blank_tab, open_tab, wait }
import ./page_helpers { fill_in, open_real_sky, open_run, real_sky, saved_run, store_run }
import ./rules/angles { degree }
import ./rules/clouds { Clouds }
import ./rules/fixtures { plain_setup, rehearsal }
import ./rules/setup { Obstruction }
import ./rules/twelve_stars { twelve_stars }

with test_tabs

const save_failed = "Your latest changes aren't saved. Download the CSV before you leave."
const unreadable = "The run saved in this browser couldn't be read."
const out_of_date = "The run was changed in another tab, so that can't be undone or redone."

fn saved_record(tab: BrowserTab) -> List<Text> {
  saved_run(tab).measured.map(visit => visit.star.name)
}

fn shown_record(tab: BrowserTab) -> List<Text> {
  tab.texts(css(".tour tbody tr:has(.measured)")).map(row => Text(row.words().list()[1]))
}

fn change_elsewhere(tab: BrowserTab, change: Change, is_heard: Bool = false) {
  var elsewhere = saved_run(tab)
  elsewhere.apply(change)
  store_run(tab, elsewhere, is_heard: is_heard)
}

fn measure_unheard(tab: BrowserTab) {
  change_elsewhere(tab, :measure(saved_run(tab).tour().visits[0], none, rehearsal))
}

test "Undo takes back only the last measurement, and Redo restores it" {
  tab = open_real_sky()
  expect tab.is_disabled("Undo")
  tab.click("Measured")
  tab.click("Measured")
  tab.click("Undo")
  expect tab.attribute(css(".marker.measured"), "data-star") == "Sirius"
  tab.click("Redo")
  expect tab.texts(css(".marker.measured")) == ["1", "2"]
}

test "two tabs add to one record, and neither can undo the other's work" {
  first = open_real_sky()
  second = open_tab("/")
  first.click("Measured")
  second.click("Measured")
  expect first.texts(css(".marker.measured")) == ["1", "2"] and first.is_disabled("Undo")
}

test "a stroke keeps the cloud that another tab has painted meanwhile" {
  tab = open_real_sky()
  tab.click("Cloud")
  tab.point_at(css("#chart"), 41.0, 41.0)
  tab.pointer_down()
  change_elsewhere(
    tab,
    :paint(Clouds { cells: Set.of([(-10, -7)]) }, rehearsal),
    is_heard: each(false, true),
  )
  tab.pointer_up()
  expect saved_run(tab).clouds.cells.has((20, 20))
  expect saved_run(tab).clouds.cells.has((-10, -7))
}

test "an entry doesn't put back a cable limit that another tab has lowered" {
  tab = open_real_sky()
  tab.click("Telescope")
  var shorter = plain_setup()
  shorter.mount.max_turn = 100 * degree
  change_elsewhere(tab, :set_up(shorter, plain_setup()))
  fill_in(tab, "Settling time", "6")
  expect saved_run(tab).setup.mount.max_turn == 100 * degree and tab.value("Cable to") == "100"
}

table Entry    | panel: Str      | control: Str                    | stroke: Str {
  site         | "Site and time" | "Latitude"                      | "up"
  date         | "Site and time" | "Date"                          | "up"
  hour         | "Site and time" | "Time"                          | "up"
  start_now    | "Site and time" | "Start now"                     | "enter"
  motor        | "Telescope"     | "Azimuth speed"                 | "up"
  add_ridge    | "Horizon"       | "Add an obstruction"            | "enter"
  raise_ridge  | "Horizon"       | "Up to altitude, obstruction 1" | "up"
  remove_ridge | "Horizon"       | "Remove obstruction 1"          | "enter"
}

test "no control changes a setup until this tab has shown it" {
  entry = Entry.all[each(0..Entry.all.size)]
  var older = plain_setup()
  older.obstructions = [Obstruction { from: 0, to: 10 * degree, height: 30 * degree }]
  tab = open_real_sky(setup: older)
  tab.click(entry.panel)

  var newer = copy older
  newer.obstructions.insert(0, Obstruction { from: 0, to: 360 * degree, height: 25 * degree })
  change_elsewhere(tab, :set_up(newer, older))
  tab.press_in(entry.control, entry.stroke)
  expect saved_run(tab).setup == newer and tab.screen().contains("changed in another tab")
  wait(1s)
  tab.press_in(entry.control, entry.stroke)
  expect saved_run(tab).setup != newer
}

test "Measured doesn't record a visit that another tab has moved" {
  tab = open_real_sky()
  var later = plain_setup()
  later.night.start += 10m
  change_elsewhere(tab, :set_up(later, plain_setup()))
  if each(true, false) { tab.click("Measured") } else { tab.press("m") }
  expect saved_record(tab) == [] and tab.screen().contains("so nothing was recorded")
  expect tab.texts(css(".where")) == ["03:10:31 UTC · azimuth 51.4° · altitude 69.9°"]
  tab.click("Measured")
  expect saved_record(tab) == ["Sirius"]
}

test "Undo and Redo don't erase a measurement that this tab hasn't heard of" {
  tab = open_real_sky()
  for button in ["Measured", "Wait 1 min", "Undo"] { tab.click(button) }
  measure_unheard(tab)
  tab.click(each("Undo", "Redo"))
  expect saved_record(tab) == ["Sirius", "Canopus"] and shown_record(tab) == ["Sirius", "Canopus"]
  expect tab.is_visible(out_of_date) and tab.is_disabled("Undo") and tab.is_disabled("Redo")
  expect not tab.screen().contains("restores it.")
}

test "undoing a change keeps an unheard measurement that came before it" {
  tab = open_real_sky()
  tab.click("Measured")
  measure_unheard(tab)
  button = each("Skip", "New run")
  tab.click(button)
  if button == "New run" { tab.click("Start over") }
  tab.click("Undo")
  expect saved_record(tab) == ["Sirius", "Canopus"] and tab.is_disabled("Undo")
}

test "one Undo too many after painting cloud says which measurement it took back" {
  tab = open_real_sky()
  tab.click("Measured")
  tab.click("Cloud")
  tab.click(css("#chart"))
  tab.click("Undo")
  expect saved_record(tab) == ["Sirius"] and not tab.screen().contains("Redo restores it.")
  tab.click("Undo")
  expect saved_record(tab) == []
  expect tab.is_visible("The measurement of Sirius was taken back. Redo restores it.")
}

test "Undo and Redo give a message just when they take something from the record" {
  set_time_limit(120s)  // It takes some twenty steps, and waits out each message.
  (tab, uses_keys) = (open_real_sky(), each(false, true))
  for button in [
    "Measured", "Skip", "Measured", "Wait 1 min", "New run", "Start over", "Measured",
  ] {
    tab.click(button)
  }

  for (button, keys) in [("Undo", "ctrl+z"), ("Redo", "ctrl+shift+z")] {
    for _ in 0..6 {
      before = saved_record(tab)
      if uses_keys { tab.press(keys) } else { tab.click(button) }
      expected: List<Text> = if saved_record(tab).size >= before.size {
        []
      } else if button == "Undo" {
        ["The measurement of {before[before.size - 1]} was taken back. Redo restores it."]
      } else {
        ["The record was cleared for a new run. Undo restores it."]
      }

      expect tab.count(css("[data-kind]")) == expected.size
      expect expected.all(message => tab.is_visible(message))
      wait(10s)
    }
  }
}

test "Undo goes back fifty steps" {
  set_time_limit(120s)  // It takes over a hundred steps.
  tab = open_run(twelve_stars())
  tab.click("Site and time")
  for _ in 0..51 { tab.press_in("At most", "up") }
  expect tab.value("At most") == "151"
  for _ in 0..50 { tab.click("Undo") }
  expect tab.value("At most") == "101" and tab.is_disabled("Undo")
}

// A test can't kill the browser, but only this area is copied to where a crash can't reach it.
test "a measurement is saved where it outlasts a crash" {
  tab = open_real_sky()
  tab.click("Measured")
  expect json.try_decode<Run>(tab.stored(:unsent, "run") else "")?.measured.size == 1
}

test "a run that an earlier version saved is carried on" {
  var earlier = real_sky()
  earlier.apply(:measure(earlier.tour().visits[0], none, rehearsal))
  tab = open_blank_tab()
  tab.store(:local, "run", json.encode(earlier))
  tab.visit("/")
  expect shown_record(tab) == ["Sirius"]
  tab.click("Measured")
  tab.reload()
  expect shown_record(tab) == ["Sirius", "Canopus"]
}

test "if an earlier version's run can't be read, the page says so until another is saved" {
  tab = open_blank_tab()
  tab.store(:local, "run", "damaged")
  tab.visit("/")
  expect tab.is_visible(unreadable)
  tab.click("Measured")
  expect not tab.is_visible(unreadable) and tab.stored(:local, "run") == "damaged"
}

test "while saves fail, the page says so and keeps the record, which the next save then has" {
  tab = open_real_sky()
  tab.click("Measured")
  expect not tab.is_visible(save_failed)
  tab.set_storage_full(true)
  for button in ["Measured", "Measured", "Undo", "Redo"] {
    tab.click(button)
    expect tab.is_visible(save_failed) and saved_record(tab) == ["Sirius"]
  }

  tab.click("Download as CSV")
  expect tab.downloads()[0].text().lines().count(line => line.contains("measured")) == 3
  tab.set_storage_full(false)
  tab.click("Measured")
  expect not tab.is_visible(save_failed)
  tab.reload()
  expect shown_record(tab) == ["Sirius", "Canopus", "Achernar", "Diphda"]
}

test "the browser asks before the page is left, just while a change isn't saved" {
  tab = open_real_sky()
  tab.set_storage_full(true)
  tab.click("Measured")
  is_still_full = each(true, false)
  tab.set_storage_full(is_still_full)
  tab.click("Measured")
  tab.reload()
  expect tab.browser_messages().has("Leave site?") == is_still_full
}

test "a saved record that's out of order is reported, and set aside by the next save" {
  tab = open_real_sky()
  for _ in 0..2 { tab.click("Measured") }
  damaged = json.encode(saved_run(tab)).replace(`"second":34,`, `"second":3000,`)
  tab.store(:unsent, "run", damaged)
  tab.reload()
  expect tab.is_visible(unreadable)
  expect shown_record(tab) == []
  tab.click("Measured")
  expect tab.stored(:unsent, "run.unread") == damaged
}

test "a tab whose save failed doesn't erase what another has measured since" {
  first = open_real_sky()
  first.set_storage_full(true)
  first.click("Skip")
  first.click("Wait 1 min")
  first.set_storage_full(false)
  second = open_tab("/")
  second.click("Measured")
  for button in ["Undo", "Redo", "Measured"] {
    first.click(button)
    expect saved_record(second) == ["Sirius"] and first.is_visible(save_failed)
  }

  // Once it has nothing unsaved, it takes the other tab's run.
  for _ in 0..3 { first.click("Undo") }
  expect shown_record(first) == ["Sirius"] and not first.is_visible(save_failed)
}

type Step =
  | measure
  | skip
  | undo
  | redo
  | new_run
  | reload
  | fill_or_free_storage
  | measure_elsewhere

// Every version of the run that Undo and Redo can reach, and the one that a reload would bring.
type Model { versions: List<Run>, at: Int = 0, stored: Run, is_full: Bool = false }

fn Model.shown(self) -> read Run { @versions[@at] }

fn Model.go_to(edit self, at: Int) {
  if not (0 <= at < @versions.size) { return }
  @at = at
  if not @is_full { @stored = @versions[at] }
}

fn Model.add(edit self, version: Run) {
  @versions = @versions[..@at + 1] + [version]
  @go_to(@at + 1)
}

fn Model.load(edit self) { (@versions, @at) = ([@stored], 0) }

// Takes the step on the page and in the model, if there's a button for it.
fn take_step(tab: BrowserTab, edit model: Model, step: Step) {
  var next = copy model.shown()
  visit = copy next.tour().visits.first()
  match step {
    :measure => {
      next.apply(:measure(visit else return, none, rehearsal))
      tab.click("Measured")
      model.add(next)
    }
    :skip => {
      next.apply(:skip(visit?.star.name else return, rehearsal))
      tab.click("Skip")
      model.add(next)
    }
    :undo => {
      tab.press("ctrl+z")
      model.go_to(model.at - 1)
    }
    :redo => {
      tab.press("ctrl+shift+z")
      model.go_to(model.at + 1)
    }
    :new_run => if next.now > 0 {
      next.restart()
      tab.click("New run")
      tab.click("Start over")
      model.add(next)
    }
    :reload => {
      tab.reload()
      tab.set_storage_full(model.is_full)
      model.load()
    }
    :fill_or_free_storage => {
      model.is_full = not model.is_full
      tab.set_storage_full(model.is_full)
    }
    // A tab with unsaved changes doesn't follow another, which has its own test above.
    :measure_elsewhere => if next == model.stored and not model.is_full {
      model.stored.apply(:measure(visit else return, none, rehearsal))
      store_run(tab, model.stored)
      model.load()
    }
  }
}

test "through Undo, Redo, reloads and failed saves, the page agrees with a list of versions" {
  set_time_limit(300s)  // It takes over thirty steps, and some of them reload the page.
  var rng = random.new(each(0..12))
  tab = open_real_sky()
  var model = Model { versions: [saved_run(tab)], stored: saved_run(tab) }

  // Some steps come more often, so that there's a history to go back and forth in.
  var steps: List<Step> = Step.all[..] + Step.all
  for _ in 0..4 { steps += [:measure, :undo, :undo, :redo] }
  rng.shuffle(edit steps)
  for step in steps {
    take_step(tab, edit model, step)
    expect shown_record(tab) == model.shown().measured.map(visit => visit.star.name)
    expect saved_run(tab) == model.stored
    expect tab.is_visible(save_failed) == (model.shown() != model.stored)
    expect tab.is_enabled("Undo") == (model.at > 0)
    expect tab.is_enabled("Redo") == (model.at < model.versions.size - 1)
  }
}
