import test_tabs { BrowserTab, css }
import ../page_helpers { card_says, fill_in, open_panel, saved_run }
import ../rules/angles { degree }
import ../rules/run { Run }
import ../rules/settings { Setting }
import ../rules/twelve_stars { example_setup, twelve_stars }

with test_tabs

fn paste_over(tab: BrowserTab, field: Str, text: Str) {
  tab.type(field, "")
  tab.paste(field, text)
  tab.press("enter")
}

test "a parked position that's pasted with a typographic minus keeps its sign" {
  tab = open_panel("Telescope", twelve_stars())
  paste_over(tab, "Parked at", "\u{2212}200")
  expect saved_run(tab).setup.park.turn == -200 * degree and tab.value("Parked at") == "-200"
  expect card_says(tab, "Suhail", "03:00:12", cable: "-190.1°")
}

test "a southern latitude is never taken for a northern one" {
  tab = open_panel("Site and time", twelve_stars())
  fill_in(tab, "Latitude", "-20")
  paste_over(tab, "Latitude", "\u{2212}30.24")
  expect saved_run(tab).setup.night.latitude == -30.24
  if each(false, true) {
    paste_over(tab, "Latitude", "30.24° S")
  } else {
    fill_in(tab, "Latitude", "30.24° S")
  }

  expect tab.is_visible("“Latitude” has to be a plain number, such as -30.24.")
  expect saved_run(tab).setup.night.latitude == -30.24 and tab.value("Latitude") == "-30.24"
}

test "an obstruction's height is refused with either minus" {
  tab = open_panel("Horizon", twelve_stars())
  paste_over(tab, "Up to altitude, obstruction 1", each("-5", "\u{2212}5"))
  expect tab.is_visible("“Up to altitude” has to be from 0 to 90.")
  expect saved_run(tab) == twelve_stars() and tab.value("Up to altitude, obstruction 1") == "24"
}

// The names of the panel's fields, apart from the date and the time.
fn number_fields(tab: BrowserTab, panel: Str) -> List<Text> {
  var names = Setting.all.map(it => Text(it.label))
  for edge in ["From azimuth", "To azimuth", "Up to altitude"] {
    names += ["{edge}, obstruction 1", "{edge}, obstruction 2"]
  }

  names.retain(name => tab.count(css(".panel input[aria-label='{name}']")) == 1)
  expect names.size == tab.count(css(".panel input:not([type=date], [type=time])"))
  names
}

// Dropping the characters that aren't in a number would turn most of these into another one.
const misspellings: List<Text> = [
  "N° S",
  "\u{2013}N",
  "N\u{2212}",
  "N:14",
  "N,5",
  "N 5",
  "(N)",
  "",
  "\u{2212}",
  "0xN",
  "nan",
]

test "every number of the setup is taken at its value, or refused with a reason" {
  set_time_limit(300s)  // It makes four entries in every field of a panel.
  panel = each("Site and time", "Telescope", "Horizon")
  tab = open_panel(panel, Run(example_setup(), twelve_stars().stars[..1]))
  var tries = 0
  for field in number_fields(tab, panel) {
    (before, in_force) = (saved_run(tab), tab.value(field))
    wanted = (in_force.to_float() else panic("it shows a number")).round() + 1.0
    for _ in 0..2 {
      text = misspellings[tries % misspellings.size].replace("N", "{wanted.abs()}")
      if tries % 3 == 0 { fill_in(tab, field, text) } else { paste_over(tab, field, text) }
      expect saved_run(tab) == before and tab.value(field) == in_force
      expect tab.has_text(css("[data-kind]"), "has to be a plain number")
      tab.click("Dismiss")
      tries += 1
    }

    fill_in(tab, field, "{wanted}")
    plainly = saved_run(tab)
    tab.click("Undo")
    paste_over(tab, field, " \u{a0}{wanted}\u{2009} ".replace("-", "\u{2212}"))
    expect saved_run(tab) == plainly and plainly != before and tab.value(field) == "{wanted}"
  }

  expect tries >= misspellings.size
}

test "the arrow keys step a number by one, from whatever has been typed" {
  tab = open_panel("Site and time", twelve_stars())
  tab.press_in("Latitude", "up")
  expect saved_run(tab).setup.night.latitude == -29.24 and tab.value("Latitude") == "-29.24"
  tab.type("Latitude", "1.1")
  tab.press("down")
  expect saved_run(tab).setup.night.latitude == 0.1 and tab.value("Latitude") == "0.1"
  tab.click("Undo")
  expect tab.value("Latitude") == "-29.24"
}
