import test_tabs { css }
import ./page_helpers { open_panel, open_real_sky, saved_run }
import ./rules/twelve_stars { twelve_stars }

with test_tabs

test "a finished run is cleared only once that's confirmed" {
  tab = open_real_sky()
  for _ in 0..5 { tab.click("Measured") }
  tab.click("New run")
  tab.click("Cancel")
  expect tab.is_visible("5 stars measured")
  tab.click("New run")
  tab.click("Start over")
  expect tab.texts(css(".next h2")) == ["Sirius Next, 1 of 5"]
}

test "a new run clears the record, and keeps the skips and the pins" {
  tab = open_panel("Stars", twelve_stars())
  for button in ["Skip", "Pin Rigel", "Measured", "New run", "Start over"] { tab.click(button) }
  expect saved_run(tab).measured == [] and saved_run(tab).is_pinned("Rigel")
  expect tab.is_visible("Unskip Suhail") and tab.count(css(".marker")) == 11
}
