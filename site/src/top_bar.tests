import test_tabs { css, role }
import ./page_helpers { saved_run }
import ./twelve_stars { open_run, twelve_stars }

with test_tabs

test "a new run clears the record, and keeps the skips and the pins" {
  tab = open_run(twelve_stars())
  tab.click(role(:tab, "Stars"))
  for button in ["Skip", "Pin Rigel", "Measured", "New run", "Start over"] { tab.click(button) }
  expect saved_run(tab).measured == [] and saved_run(tab).is_pinned("Rigel")
  expect tab.is_visible("Unskip Suhail") and tab.count(css(".marker")) == 11
}
