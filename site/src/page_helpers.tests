// What the page tests share.
import json
import test_tabs { BrowserTab, css, open_blank_tab, open_tab, wait }
import time
import ./rules/run { Run }
import ./rules/samples { plain_setup }
import ./rules/setup { Setup }
import ./rules/star_list

// Their places in the plain setup's sky were worked out separately, for the tests to compare with.
// Diphda sets after 21 minutes, Regulus rises after 46, and Polaris is never up.
pub const real_stars = """
  Sirius, 101.287, -16.716, -1.5
  Canopus, 95.988, -52.696, -0.7
  Achernar, 24.429, -57.237, 0.5
  Diphda, 10.897, -17.987, 2.0
  Regulus, 152.093, 11.967, 1.4
  Polaris, 37.955, 89.264, 2.0
  """

pub fn open_real_sky(setup: Setup = plain_setup()) -> BrowserTab {
  tab = open_tab("/")
  tab.store(:unsent, "run", json.encode(Run(setup, star_list.read(real_stars))))
  tab
}

// The page's clock counts whole milliseconds, and the test's is a fraction of one ahead.
pub fn wait_for(moment: Moment) { wait(moment - Clock.now().round_down(1ms)) }

// These two take a real time on the example's night.
pub fn wait_until(clock: Str) {
  wait_for(time.parse("2027-03-02T{clock}Z") else panic("that's a time"))
}

pub fn open_run_at(clock: Str, run: Run) -> BrowserTab {
  // A wait before there's any tab would count twice on the page's clock.
  tab = open_blank_tab()
  wait_until(clock)
  tab.visit("/")
  tab.store(:unsent, "run", json.encode(run))
  tab
}

pub fn saved_run(tab: BrowserTab) -> Run { json.decode<Run>(tab.stored(:unsent, "run") else "") }

pub fn figures(tab: BrowserTab) -> List<Text> { tab.texts(css(".figures dd")) }

pub fn fill_in(tab: BrowserTab, field: Str, text: Str) {
  tab.type(field, text)
  tab.press("enter")
}

pub fn is_on_tour(tab: BrowserTab, star: Str) -> Bool { tab.count(css("[data-star={star}]")) == 1 }

// Whether the card gives this star, this time of arrival and this winding.
pub fn card_says(tab: BrowserTab, star: Str, arrival: Str, cable: Str = "") -> Bool {
  tab.has_text(css(".next h2"), "{star} Next")
    and tab.has_text(css(".where"), "{arrival} UTC")
    and tab.has_text(css(".next"), "Wind the cable to {cable}")
}
