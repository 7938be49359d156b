// The run that the page is showing, which is kept in the browser.
import router
import storage
import extra/undo
import widgets/toasts
import ./rules/coverage
import ./rules/example
import ./rules/fit { fit }
import ./rules/itinerary
import ./rules/run { Change, Run }
import ./rules/settings { BadSetting }
import ./rules/setup { Setup }

var first_run = example.tonight(Clock.now())
var history = undo.History<Run>.new(max_steps: 50)

// Earlier versions kept the run here, where a crash can lose a minute of it. This is only read.
live inherited = storage.slot("run", @first_run)

// Undo mustn't erase what another tab has recorded. The page draws its own notice of a failed save,
// since the slot's can be dismissed, and then stays away while more saves fail.
live saved = storage.slot(
  "run",
  @inherited.value,
  area: :unsent,
  shows_notice: false,
  on.outside_change: @history.clear(),
)

pub live run = @saved.value
pub live setup = @run.setup
pub live tour = @run.tour()
pub live stops = itinerary.stops(@run, @tour)
pub live outcome = fit(@run.measured)

// The visits that have been made, and then those that are planned.
pub live visits = @run.measured + @tour.visits
pub live counted_visits = @visits.filter(visit => visit.counts())
pub live covered = coverage.measure(@setup, @counted_visits.map(coverage.sampled_point))

pub live is_unreadable = @saved.is_unreadable or (@saved.found is none and @inherited.is_unreadable)
pub live is_unsaved = @saved.has_failed
pub live can_undo = @history.can_undo()
pub live can_redo = @history.can_redo()

task guard_unsaved_changes {
  run while @is_unsaved

  await router.ask_before_leaving("Leave, and lose the changes that aren't saved?")
}

// Undo goes back to what was saved, which may be newer than what this tab was showing.
fn make_step<E>(make_change: pure fn(edit Run) fails E) fails E {
  before = @saved.change(it => {
    latest = copy it
    make_change(edit it)
    latest
  })

  if @run != before { @history.record(before) }
}

// Returns false if that's refused.
fn restore(version: Run) -> Bool {
  shown = copy @run
  if @saved.change(it => it.restore(version, shown)) { return true }
  @history.clear()
  toasts.show(
    "The run was changed in another tab, so that can't be undone or redone.",
    kind: :warning,
  )
  false
}

pub fn apply(change: Change) {
  make_step(it => it.apply(change)) catch refusal { toasts.show(refusal.reason, kind: :warning) }
}

// Every entry in the setup comes through here. `edited` makes the new setup from the one shown.
pub fn set_up(edited: pure fn(Setup) -> Setup fails BadSetting) {
  wanted = edited(@setup) catch bad { return toasts.show(bad.reason, kind: :warning) }
  apply(:set_up(wanted, @setup))
}

pub fn toggle_pin(name: Str) {
  if @run.has_counted(name) { return toasts.show("{name} has already been measured.") }
  apply(:mark(name, if @run.is_pinned(name) { none } else { :pinned }, Clock.now()))
}

pub fn restart() { make_step(it => it.restart()) }

pub fn step_back() {
  record = copy @run.measured
  var restored = copy @run
  if not @history.undo(edit restored) or not restore(restored) { return }
  for visit in record[min(restored.measured.size, record.size)..] {
    toasts.show(
      "The measurement of {visit.star.name} was taken back. Redo restores it.",
      kind: :warning,
    )
  }
}

pub fn step_forward() {
  had_record = not @run.measured.is_empty()
  var restored = copy @run
  if not @history.redo(edit restored) or not restore(restored) { return }
  if had_record and restored.measured.is_empty() {
    toasts.show("The record was cleared for a new run. Undo restores it.", kind: :warning)
  }
}
