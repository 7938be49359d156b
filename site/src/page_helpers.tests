// What the page tests share.
import json
import test_tabs { BrowserTab, css, open_tab }
import ./rules/run { Run }
import ./rules/samples { plain_setup }
import ./rules/setup { Setup }
import ./rules/star_list

// Their places in the plain setup's sky were worked out separately, for the tests to compare with.
// Diphda sets after 21 minutes, Regulus rises after 46, and Polaris is never up.
pub const real_stars = """
  Sirius, 101.287, -16.716, -1.5
  Canopus, 95.988, -52.696, -0.7
  Achernar, 24.429, -57.237, 0.5
  Diphda, 10.897, -17.987, 2.0
  Regulus, 152.093, 11.967, 1.4
  Polaris, 37.955, 89.264, 2.0
  """

pub fn open_real_sky(setup: Setup = plain_setup()) -> BrowserTab {
  tab = open_tab("/")
  tab.store(:unsent, "run", json.encode(Run(setup, star_list.read(real_stars))))
  tab
}

pub fn saved_run(tab: BrowserTab) -> Run { json.decode<Run>(tab.stored(:unsent, "run") else "") }

pub fn figures(tab: BrowserTab) -> List<Text> { tab.texts(css(".figures dd")) }

pub fn fill_in(tab: BrowserTab, field: Str, text: Str) {
  tab.type(field, text)
  tab.press("enter")
}

pub fn is_on_tour(tab: BrowserTab, star: Str) -> Bool { tab.count(css("[data-star={star}]")) == 1 }
