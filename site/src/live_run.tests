// The page against the real clock, on the example's night of 2027-03-02.
import test_tabs { BrowserTab, css, wait }
import ./page_helpers { open_run_at, open_run_when, saved_run, wait_for, wait_until }
import ./rules/angles { degree, full_turn, half_turn }
import ./rules/example
import ./rules/fixtures { cloud_toward, plain_setup, pose, rehearsal, star_at, toward }
import ./rules/run { Run }
import ./rules/setup { Obstruction, Setup }
import ./rules/sky { Sky }
import ./rules/star_list
import ./rules/visit { Visit }
import ./wording

with test_tabs

// Zaurak goes under the lowest altitude at about 03:24:35.
const sirius_and_zaurak = "Sirius, 101.287, -16.716\nZaurak, 59.507, -13.509"

// Opens the page at this time, on a list that was entered before the run began.
fn open_at(clock: Str, list: Str, parked_at: Int = -120) -> BrowserTab {
  var setup = example.tonight(Clock.now()).setup
  setup.park.turn = parked_at * degree
  open_run_at(clock, Run(setup, star_list.read(list)))
}

test "a late Measured doesn't go on to a star that has set, and one Undo takes it back" {
  tab = open_at("02:59:00", sirius_and_zaurak)
  planned = saved_run(tab)
  visits = planned.tour().visits
  expect visits.map(it => (it.arrival.second, it.departure.second)) == [(29, 79), (122, 172)]
  wait_until("03:30:00")
  tab.click("Measured")
  expect saved_run(tab).measured == visits[..1]
  expect tab.has_text(css(".next"), "No more fit in this run")
  tab.click("Undo")
  expect saved_run(tab) == planned and tab.texts(css(".next h2")) == ["Sirius Next, 1 of 2"]
  expect tab.is_visible("The measurement of Sirius was taken back. Redo restores it.")
}

fn press(tab: BrowserTab, control: Str) {
  if control == "m" { tab.press("m") } else { tab.click(control) }
}

// Sirius is planned until 03:01:19, and the run until 04:00:00.
test "Measured and Skip plan on from the real time, just when it's in the run and past the plan's" {
  set_time_limit(120s)  // It presses three controls at each of eight times, and undoes each.
  tab = open_at("01:59:00", sirius_and_zaurak)
  planned = saved_run(tab)
  cases: List<(Text, Text, Text)> = [
    ("02:00:00", "03:01:19", "03:00:00"),
    ("03:00:00", "03:01:19", "03:00:00"),
    ("03:01:00", "03:01:19", "03:01:00"),
    ("03:01:19", "03:01:19", "03:01:19"),
    ("03:01:20", "03:01:20", "03:01:20"),
    ("03:05:00", "03:05:00", "03:05:00"),
    ("03:59:59", "03:59:59", "03:59:59"),
    ("04:00:00", "03:01:19", "03:00:00"),
  ]

  for (real, after_measuring, after_skipping) in cases {
    wait_until(real)
    for control in ["Measured", "m", "Skip"] {
      press(tab, control)
      if control == "Skip" {
        expect tab.is_visible("Planned from the parked position at {after_skipping}.")
      } else {
        expect tab.is_visible("Planned from Sirius, the last star measured, at {after_measuring}.")
        expect saved_run(tab).measured == planned.tour().visits[..1]
        expect tab.has_text(css(".next"), "03:02:02 UTC") == (after_measuring == "03:01:19")
      }

      tab.press("ctrl+z")
      expect saved_run(tab) == planned
    }
  }
}

test "a few minutes late, the next star is given time for its slew" {
  tab = open_at("03:05:00", sirius_and_zaurak)
  tab.press("m")
  expect tab.has_text(css(".next h2"), "Zaurak") and tab.has_text(css(".where"), "03:05:44 UTC")
  tab.click("Undo")
  tab.click("Skip")
  expect tab.texts(css(".next h2")) == ["Zaurak Next, 1 of 1"]
}

fn warnings(tab: BrowserTab) -> List<Text> { tab.texts(css(".next [role=alert]")) }

fn out_of_reach(star: Str) -> Text { "{star} is out of reach now. Catch up before you slew." }

fn not_yet(star: Str, arrival: Str) -> Text { "{star} isn't in reach yet. Wait until {arrival}." }

// Following Kraz from -264° passes -270° at about 03:53:25.
test "the card gives no winding that would now pass the cable limit" {
  tab = open_at("03:50:00", "Kraz, 188.597, -23.397", parked_at: -260)
  expect warnings(tab) == [] and tab.is_visible("Wind the cable to -264.0°.")
  wait_until("03:55:00")
  expect warnings(tab) == [out_of_reach("Kraz")] and not tab.has_text(css(".next"), "°")

  // It may have been measured in time.
  planned = saved_run(tab).tour().visits
  tab.click("Measured")
  expect saved_run(tab).measured == planned
  tab.click("Undo")

  tab.click("Catch up")
  expect warnings(tab) == [] and tab.has_text(css(".where"), "03:58:00 UTC")
  expect tab.has_text(css(".next"), "Wind the cable to 89.4°, the long way around.")
}

// It clears the eastern obstruction at about 03:32:30.
test "the card says to wait for a star that's still hidden" {
  tab = open_at("03:10:00", "Vindemiatrix, 195.544, 10.959")
  expect warnings(tab) == [not_yet("Vindemiatrix", "03:33:00")]
  tab.click("Catch up")
  expect warnings(tab) == [not_yet("Vindemiatrix", "03:33:00")]
  wait_until("03:33:10")
  expect warnings(tab) == [] and tab.has_text(css(".where"), "03:33:00 UTC")
}

const run_is_over = "This run is over, and its positions are out of date."

test "a run that's reopened after its end says so, and can still be rehearsed" {
  tab = open_at("05:00:00", sirius_and_zaurak)
  tab.reload()
  expect tab.has_text(css(".next h2"), "Sirius") and warnings(tab) == [run_is_over]
  tab.click("Measured")
  expect tab.has_text(css(".next h2"), "Zaurak") and tab.has_text(css(".where"), "03:02:02 UTC")
  expect warnings(tab) == [run_is_over]
  tab.click("Measured")
  expect tab.is_visible("2 stars measured") and warnings(tab) == []
}

// Where a star is as three hours begin, and the cable's limits. Over the top, it turns the mount
// by more than 180° before it gets to the limit.
table Fate     | azimuth: Int | altitude: Int | min_turn: Int | max_turn: Int {
  sets         | 270          | 25            | -270          | 270
  rises        | 90           | 12            | -270          | 270
  too_high     | 100          | 73            | -270          | 270
  ridge        | 220          | 45            | -270          | 270
  cloud        | 20           | 45            | -270          | 270
  upper_limit  | 160          | 60            | -160          | 200
  over_the_top | 92           | 73            | -90           | 300
}

fn run_for(fate: Fate) -> Run {
  var setup = Setup { ..plain_setup(), minutes: 180, park: pose(90, 80) }
  setup.night.start += 53 * 86_164s  // The sky is the same after a whole number of sidereal days.
  (setup.mount.min_turn, setup.mount.max_turn) = (fate.min_turn * degree, fate.max_turn * degree)
  setup.obstructions = [Obstruction { from: 200 * degree, to: 240 * degree, height: 35 * degree }]
  var run = Run(setup, [star_at("Star", fate.azimuth, fate.altitude)])
  run.apply(:paint(cloud_toward(toward(0, 47), 5.0), rehearsal))
  run
}

// The turn at each second of the run, for a mount that follows the star from the visit's winding.
fn followed(run: Run, visit: Visit) -> List<Int> {
  sky = Sky(run.setup.night)
  var turns = List<Int>(), turn = 0
  for second in 0..run.setup.seconds() {
    turn += (sky.locate(visit.star, second).azimuth - turn + half_turn).floor_mod(full_turn)
      - half_turn
    turns.push(turn)
  }

  turns.map(it => it - turns[visit.arrival.second] + visit.arrival.pose.turn)
}

test "however a star comes into reach or leaves it, the card changes in that second" {
  set_time_limit(120s)  // The page's clock ticks through three hours, a second at a time.
  run = run_for(Fate.all[each(0..Fate.all.size)])
  (tour, start) = (run.tour(), run.setup.night.start)
  visit = tour.visits[0]
  tab = open_run_when(start - 100ms, run)
  expect warnings(tab) == []

  var expected = List<Text>(), changes = 0
  for second, turn in followed(run, visit) {
    is_in_view = tour.conditions.is_open(tour.conditions.sky.locate(visit.star, second))
    due: List<Text> = if is_in_view and run.setup.mount.cable_allows(turn) {
      []
    } else if second < visit.arrival.second {
      [not_yet("Star", wording.clock(start, visit.arrival.second))]
    } else {
      [out_of_reach("Star")]
    }

    if due == expected { continue }
    wait_for(start + 1s * second - 50ms)
    expect warnings(tab) == expected
    wait(100ms)
    expect warnings(tab) == due
      and tab.has_text(css(".next"), "°") == (due != [out_of_reach("Star")])
    (expected, changes) = (due, changes + 1)
  }

  wait_for(start + 3h - 50ms)
  expect changes > 0 and warnings(tab) == expected
  wait(100ms)
  expect warnings(tab) == [run_is_over] and saved_run(tab) == run
}
