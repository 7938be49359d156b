import test_tabs { css }
import ./page_helpers { open_panel, saved_run }
import ./rules/twelve_stars { twelve_stars }

with test_tabs

test "a new run clears the record, and keeps the skips and the pins" {
  tab = open_panel("Stars", twelve_stars())
  for button in ["Skip", "Pin Rigel", "Measured", "New run", "Start over"] { tab.click(button) }
  expect saved_run(tab).measured == [] and saved_run(tab).is_pinned("Rigel")
  expect tab.is_visible("Unskip Suhail") and tab.count(css(".marker")) == 11
}
