// Entering offsets on the page.
import test_tabs { BrowserTab, css, open_tab, role, wait }
import ./page_helpers { fill_in, open_run, open_run_at, saved_run, type_offset, typed }
import ./rules/offset { Offset }
import ./rules/twelve_stars { twelve_stars }

with test_tabs

fn offsets(tab: BrowserTab) -> List<Offset?> { saved_run(tab).measured.map(visit => visit.offset) }

test "Measured refuses one blank or a bad number, and keeps what was typed" {
  run = twelve_stars()
  tab = open_run(run)
  for (across, up, reason) in [
    ("24", "", "“Up” is blank. Fill in both fields, or neither."),
    ("3601", "0", "“Across” has to be from -3600 to 3600."),
    ("1,5", "0", "“Across” has to be a number, such as -12.5."),
  ] {
    type_offset(tab, across, up)
    for (control, stroke) in [("Measured", "enter"), ("Up", "enter"), ("Skip", "m")] {
      tab.press_in(control, stroke)
      expect tab.is_visible(reason) and typed(tab) == "{across}|{up}" and saved_run(tab) == run
      wait(10s)
    }
  }
}

test "Enter records one star with its offset, and what's typed for a skipped star is dropped" {
  tab = open_run(twelve_stars())
  type_offset(tab, "24", "-30")
  tab.press_in(each("Across", "Up"), "enter")
  tab.press("enter")
  expect offsets(tab) == [Offset { across: 240, up: -300 }]
  expect tab.texts(css(".next h2")) == ["Sirius Next, 2 of 12"]
  expect typed(tab) == "|" and tab.is_focused("Across")

  type_offset(tab, "5", "5")
  tab.click("Skip")
  tab.click("Measured")
  tab.reload()
  expect offsets(tab) == [Offset { across: 240, up: -300 }, none]
}

test "a click and the M key record the offset too" {
  tab = open_run(twelve_stars())
  type_offset(tab, "1", "2")
  tab.click("Measured")
  expect tab.is_focused("Across")
  type_offset(tab, "3", "4")
  tab.press_in("Help", "m")
  expect offsets(tab) == [Offset { across: 10, up: 20 }, Offset { across: 30, up: 40 }]
}

test "the shortcuts leave a field its keys" {
  tab = open_run(twelve_stars())
  tab.click("Measured")
  for stroke in ["m", "ctrl+z"] {
    tab.press_in("Across", stroke)
    expect offsets(tab) == [none]
  }
}

test "what's typed outlasts Catch up, and any other change that keeps the star" {
  tab = open_run_at("03:00:10.500", twelve_stars())
  type_offset(tab, "24", "-30")
  tab.click("Catch up")
  expect tab.is_visible("Planned from the parked position at 03:00:10.")
  expect tab.has_text(css(".next h2"), "Suhail") and typed(tab) == "24|-30"
  tab.click("Undo")
  tab.click(role(:tab, "Site and time"))
  fill_in(tab, "Sampled within", "10")
  expect tab.has_text(css(".next h2"), "Suhail") and typed(tab) == "24|-30"
}

test "the fields empty when Undo or another tab changes the star" {
  (tab, other) = (open_run(twelve_stars()), open_run(twelve_stars()))
  type_offset(tab, "1", "2")
  other.click("Measured")
  expect tab.has_text(css(".next h2"), "Sirius") and typed(tab) == "|"
  tab.click("Measured")
  type_offset(tab, "1", "2")
  tab.click("Undo")
  expect tab.has_text(css(".next h2"), "Sirius") and typed(tab) == "|"
}

// The page saved this before it had offsets.
const earlier_save = `{"setup":{"night":{"latitude":-30.24,"longitude":-70.74,`
  + `"start":"2027-03-02T03:00:00.000Z"},"mount":{"azimuth_speed":2000,"altitude_speed":1000,`
  + `"settle_seconds":5,"min_altitude":15000,"max_altitude":86000,"min_turn":-270000,`
  + `"max_turn":270000},"park":{"turn":-120000,"altitude":70000},"obstructions":[{"from":55000,`
  + `"to":125000,"height":24000},{"from":200000,"to":222000,"height":32000}],"minutes":60,`
  + `"dwell_seconds":50,"max_stars":100,"sample_radius":12000},"stars":[{"name":"Suhail",`
  + `"ra":136.999,"dec":-43.433},{"name":"Sirius","ra":101.287,"dec":-16.716}],`
  + `"marks":{"Sirius":"pinned"},"clouds":{"cells":[]},"measured":[{"star":{"name":"Sirius",`
  + `"ra":101.287,"dec":-16.716},"arrival":{"second":29,"pose":{"turn":-72925,`
  + `"altitude":57461}},"departure":{"second":79,"pose":{"turn":-73113,"altitude":57289}}}],`
  + `"now":79,"proposed":[{"star":{"name":"Suhail","ra":136.999,"dec":-43.433},`
  + `"arrival":{"second":207,"pose":{"turn":172372,"altitude":76555}},"departure":{"second":257,`
  + `"pose":{"turn":173016,"altitude":76578}}}]}`

test "a run that was saved before there were offsets opens, and goes on" {
  tab = open_tab("/")
  tab.store(:unsent, "run", earlier_save)
  tab.reload()
  expect tab.texts(css(".next h2")) == ["Suhail Next, 2 of 2"]
  type_offset(tab, "24", "-30")
  tab.click("Measured")
  expect offsets(tab) == [none, Offset { across: 240, up: -300 }]
}
