import test_tabs { css }
import ../page_helpers { fill_in, open_real_sky }

with test_tabs

// On that date, the Sun rises over Cerro Pachón at about 09:50 UTC.
test "a run in twilight or daylight gets a warning" {
  tab = open_real_sky()
  tab.click("Site and time")
  expect tab.texts(css(".alert")) == []
  fill_in(tab, "Time", "08:15")
  expect tab.texts(css(".alert")) == ["Some of this run is in bright twilight."]
  fill_in(tab, "Time", "09:15")
  expect tab.has_text(css(".alert"), "The Sun is up")
}

test "the page says whose stars they are, and if it couldn't read the saved run" {
  tab = open_real_sky()
  expect tab.has_text(css("header"), "at 30.2° S on 2027-01-09, with your stars")
  tab.store(:unsent, "run", "damaged")
  tab.reload()
  expect tab.has_text(css("header"), "with invented stars")
  expect tab.is_visible("The run saved in this browser couldn't be read.")
}
