import csv
import test_tabs { css, open_tab }
import ../page_helpers { figures, open_real_sky }
import ../rules/fixtures { plain_setup, pose }

with test_tabs

// A separate program gave the same places. On a far finer grid, it found 13.9% sampled and a gap of
// 67.5°. Regulus is 160° on from Diphda, but that would wind the cable to 422°.
test "the timetable and its figures are right" {
  tab = open_real_sky()
  expect tab.texts(css(".tour tbody tr")) == [
    "1 Sirius 03:00:34 56.0° 68.2° 56.0°",
    "2 Canopus 03:02:17 160.9° 65.6° 160.9°",
    "3 Achernar 03:03:36 218.5° 41.7° 218.5°",
    "4 Diphda 03:04:48 262.4° 23.5° 262.4°",
    "5 Regulus long way around 03:46:33 62.2° 20.1° 62.2°",
  ]
  expect figures(tab) == ["5", "13%", "66°", "47:18"]
  tab.click("Measured")
  expect figures(tab) == ["5", "13%", "66°", "47:18"]
}

test "the download has every star, and says which are measured" {
  tab = open_real_sky()
  tab.click("Measured")
  tab.click("Download as CSV")
  lines = csv.rows(tab.downloads()[0].text(), ',').map(row => row.join(","))
  expect lines.size == 6 and lines[2].ends_with("planned,,,")
  expect lines[0]
    == "number,name,ra,dec,arrival,departure,azimuth,altitude,cable,status,across,up,residual"
  expect lines[1]
    == "1,Sirius,101.287000,-16.716000,2027-01-09T03:00:34.000Z,"
      + "2027-01-09T03:01:19.000Z,55.994,68.196,55.994,measured,,,"
}

test "the timetable keeps the next star in view" {
  tab = open_tab("/")
  tab.resize(1280, 720)
  for _ in 0..14 { tab.press("m") }
  expect tab.bounding_box(css(".tour tbody tr:nth-child(15)"))
    .overlaps(tab.bounding_box(css(".tour")))
}

// From there Canopus is 20 seconds away, at an azimuth of 160.3°.
test "the cable is told apart from the azimuth wherever it's shown" {
  var setup = plain_setup()
  setup.park = pose(-200, 80)
  tab = open_real_sky(setup: setup)
  expect tab.is_visible("Cable -200.0°") and tab.has_text(css(".where"), "azimuth 160.3°")
  expect tab.texts(css(".tour tbody tr"))[0] == "1 Canopus 03:00:20 160.3° 65.5° -199.7°"
  tab.click("Download as CSV")
  first = csv.rows(tab.downloads()[0].text(), ',')[1]
  expect first[6].starts_with("160.27") and first[8].starts_with("-199.72")
}
