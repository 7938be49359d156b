// What the page tests share for reading and editing the Results panel.
import csv
import test_tabs { BrowserTab, css, role }

// A visit is named as in "Procyon, number 3".
pub fn correct(tab: BrowserTab, visit: Str, across: Str, up: Str) {
  tab.click("Edit the offset of {visit}")
  tab.type(css("#edited-across"), across)
  tab.type(css("#edited-up"), up)
  tab.press("enter")
}

// The rows under Results, without their buttons.
pub fn record_rows(tab: BrowserTab) -> List<Text> {
  tab.texts(css(".record tbody tr")).map(row => {
    row.replace(" Set aside", "").replace(" Count again", "").replace(" Measure again", "")
  })
}

pub fn fit_summary(tab: BrowserTab) -> Text { tab.texts(css(".fit p"))[0] }

pub fn terms(tab: BrowserTab) -> List<Text> { tab.texts(css(".fit dl div")) }

// A row of the CSV without its quotes. This leaves Results open.
pub fn csv_row(tab: BrowserTab, number: Int) -> Text {
  tab.click(role(:tab, "Tour"))
  tab.click("Download as CSV")
  tab.click(role(:tab, "Results"))
  file = tab.downloads().last() else panic("a file was downloaded")
  csv.rows(file.text(), ',')[number].join(",")
}

// The suspect is named or marked in three places, or else in none.
pub fn suspect_marks(tab: BrowserTab) -> Int {
  tab.count(css(".suspect-notice, #chart .suspect, .record .badge.warning"))
}
