// A click on the card, while an entry in the setup has been typed without Enter.
import test_tabs { BrowserTab, css, role }
import ./page_helpers { open_run_at, saved_run }
import ./rules/angles { degree }
import ./twelve_stars { measured_with, open_run, twelve_stars }

with test_tabs

fn begin_entry(tab: BrowserTab, panel: Str, field: Str, text: Str) {
  tab.click(role(:tab, panel))
  tab.type(field, text)
}

test "Measured records the star that was shown, and then a typed cable limit is in force" {
  set_time_limit(120s)
  tab = open_run(measured_with([none, none]))
  begin_entry(tab, "Telescope", "Cable from", "-150")
  tab.click("Measured")
  run = saved_run(tab)
  expect run.measured[2..].map(it => (it.star.name, it.arrival.second)) == [("Procyon", 230)]
  expect run.setup.mount.min_turn == -150 * degree and tab.value("Cable from") == "-150"
  expect run.tour().visits.size == 9
  expect run.tour().visits.all(it => it.arrival.pose.turn >= -150 * degree)
  tab.click("Undo")
  expect saved_run(tab) == measured_with([none, none, none]) and tab.value("Cable from") == "-270"
}

test "a typed limit that the star just measured is beyond is refused" {
  set_time_limit(120s)
  tab = open_run(twelve_stars())
  begin_entry(tab, "Telescope", "Cable from", "-150")
  tab.click("Measured")
  expect saved_run(tab).measured.map(it => (it.star.name, it.arrival.pose.turn))
    == [("Suhail", -189_761)]
  expect tab.is_visible("That would leave the telescope beyond its cable limit.")
  expect tab.value("Cable from") == "-270"
}

test "Catch up doesn't send the telescope under a typed altitude limit" {
  set_time_limit(120s)
  tab = open_run_at("03:05:00", measured_with([none, none]))
  begin_entry(tab, "Telescope", "Lowest altitude", "55")
  tab.click("Catch up")
  expect tab.has_text(css(".next h2"), "Alphard")
  expect saved_run(tab).tour().visits.all(it => it.arrival.pose.altitude >= 55 * degree)
}
