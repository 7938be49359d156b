// What the page tests share.
import json
import test_tabs { BrowserTab, css, open_blank_tab, open_tab, role, wait }
import time
import ./rules/fixtures { plain_setup }
import ./rules/run { Run }
import ./rules/setup { Setup }
import ./rules/star_list

// Their places in the plain setup's sky were worked out separately, for the tests to compare with.
// Diphda sets after 21 minutes, Regulus rises after 46, and Polaris is never up.
const real_stars = """
  Sirius, 101.287, -16.716, -1.5
  Canopus, 95.988, -52.696, -0.7
  Achernar, 24.429, -57.237, 0.5
  Diphda, 10.897, -17.987, 2.0
  Regulus, 152.093, 11.967, 1.4
  Polaris, 37.955, 89.264, 2.0
  """

pub fn real_sky(setup: Setup = plain_setup()) -> Run { Run(setup, star_list.read(real_stars)) }

// The page takes this for another tab's save. A tab that the browser has frozen doesn't hear one.
pub fn store_run(tab: BrowserTab, run: Run, is_heard: Bool = true) {
  tab.store(:unsent, "run", json.encode(run), is_heard: is_heard)
}

pub fn saved_run(tab: BrowserTab) -> Run { json.decode<Run>(tab.stored(:unsent, "run") else "") }

pub fn open_run(run: Run) -> BrowserTab {
  tab = open_tab("/")
  store_run(tab, run)
  tab
}

pub fn open_real_sky(setup: Setup = plain_setup()) -> BrowserTab {
  open_run(real_sky(setup: setup))
}

pub fn open_panel(panel: Str, run: Run) -> BrowserTab {
  tab = open_run(run)
  tab.click(role(:tab, panel))
  tab
}

// The page's clock counts whole milliseconds, and the test's is a fraction of one ahead.
pub fn wait_for(moment: Moment) { wait(moment - Clock.now().round_down(1ms)) }

pub fn open_run_when(moment: Moment, run: Run) -> BrowserTab {
  // A wait before there's any tab would count twice on the page's clock.
  tab = open_blank_tab()
  wait_for(moment)
  tab.visit("/")
  store_run(tab, run)
  tab
}

// A real time on the example's night, given as in "03:05:00".
fn that_night(clock: Str) -> Moment {
  time.parse("2027-03-02T{clock}Z") else panic("that's a time")
}

pub fn wait_until(clock: Str) { wait_for(that_night(clock)) }

pub fn open_run_at(clock: Str, run: Run) -> BrowserTab { open_run_when(that_night(clock), run) }

pub fn fill_in(tab: BrowserTab, field: Str, text: Str) {
  tab.type(field, text)
  tab.press("enter")
}

// Clicks the chart at a spot, which is given in degrees right of and below the zenith.
pub fn click_at(tab: BrowserTab, x: F64, y: F64) {
  tab.point_at(css("#chart"), x, y)
  tab.pointer_down()
  tab.pointer_up()
}

// A browser numbers the clicks of a multiple click in their `detail`.
pub fn click_times(tab: BrowserTab, button: Str, times: Int) {
  for count in 1..=times { tab.fire_event(button, "click", detail: "{count}") }
}

// The Stars panel has to be open.
pub fn use_list(tab: BrowserTab, list: Str) {
  tab.click("Change list")
  tab.type("One star to a line", list)
  tab.click("Use this list")
}

pub fn figures(tab: BrowserTab) -> List<Text> { tab.texts(css(".figures dd")) }

pub fn is_on_tour(tab: BrowserTab, star: Str) -> Bool { tab.count(css("[data-star={star}]")) == 1 }

pub fn card_title(tab: BrowserTab) -> Text { tab.texts(css(".next h2"))[0] }

// Whether the card gives this star and this time of arrival. If `cable` is given, it also has to
// give that winding, by the shorter way.
pub fn card_says(tab: BrowserTab, star: Str, arrival: Str, cable: Str? = none) -> Bool {
  card_title(tab).starts_with("{star} Next")
    and tab.has_text(css(".where"), "{arrival} UTC")
    and tab.has_text(css(".next"), "Wind the cable to ")
    and (cable is not some(winding) or tab.is_visible("Wind the cable to {winding}."))
}

pub fn type_offset(tab: BrowserTab, across: Str, up: Str) {
  tab.type("Across", across)
  tab.type("Up", up)
}

pub fn typed(tab: BrowserTab) -> Text { "{tab.value("Across")}|{tab.value("Up")}" }
