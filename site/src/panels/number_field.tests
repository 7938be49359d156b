import test_tabs { BrowserTab, role }
import ../page_helpers { card_says, fill_in, saved_run }
import ../rules/angles { degree }
import ../twelve_stars { open_run, twelve_stars }

with test_tabs

fn open_panel(panel: Str) -> BrowserTab {
  tab = open_run(twelve_stars())
  tab.click(role(:tab, panel))
  tab
}

fn paste_over(tab: BrowserTab, field: Str, text: Str) {
  tab.type(field, "")
  tab.paste(field, text)
  tab.press("enter")
}

test "a parked position that's pasted with a typographic minus keeps its sign" {
  set_time_limit(120s)
  tab = open_panel("Telescope")
  paste_over(tab, "Parked at", "\u{2212}200")
  expect saved_run(tab).setup.park.turn == -200 * degree and tab.value("Parked at") == "-200"
  expect card_says(tab, "Suhail", "03:00:12", cable: "-190.1°")
}

test "a southern latitude is never taken for a northern one" {
  set_time_limit(120s)
  tab = open_panel("Site and time")
  fill_in(tab, "Latitude", "-20")
  paste_over(tab, "Latitude", "\u{2212}30.24")
  expect saved_run(tab).setup.night.latitude == -30.24
  if each(false, true) {
    paste_over(tab, "Latitude", "30.24° S")
  } else {
    fill_in(tab, "Latitude", "30.24° S")
  }

  expect tab.is_visible("“Latitude” has to be a plain number, such as -12.5.")
  expect saved_run(tab).setup.night.latitude == -30.24 and tab.value("Latitude") == "-30.24"
}

test "an obstruction's height is refused with either minus" {
  set_time_limit(120s)
  tab = open_panel("Horizon")
  paste_over(tab, "Up to altitude, obstruction 1", each("-5", "\u{2212}5"))
  expect tab.is_visible("“Up to altitude” has to be from 0 to 90.")
  expect saved_run(tab) == twelve_stars() and tab.value("Up to altitude, obstruction 1") == "24"
}
