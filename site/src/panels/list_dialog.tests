import csv
import test_tabs { css, role }
import ../page_helpers { card_says, figures, open_panel, real_sky, saved_run, use_list }
import ../results_helpers { csv_row }
import ../rules/twelve_stars { twelve_stars }

with test_tabs

test "a list with a mistake changes nothing, and a good one keeps what's been measured" {
  tab = open_panel("Stars", real_sky())
  tab.click(role(:button, "Measured"))
  use_list(tab, "Procyon, 07:39:18, +05:13:30\nAldebaran, 68.98")
  expect tab.has_text(css("dialog"), "Line 2: a star needs a name") and figures(tab)[0] == "5"
  tab.type("One star to a line", "Procyon, 07:39:18, +05:13:30")
  tab.click("Use this list")
  expect tab.texts(css(".next h2")) == ["Procyon Next, 2 of 2"]
  expect tab.attribute(css(".marker.measured"), "data-star") == "Sirius"
}

test "a list in decimal hours is taken once it says so, and the CSV has it in degrees" {
  list = "Sirius, 6.7525, -16.716\nCanopus, 6.3992, -52.696\nRegulus, 10.1395, 11.967"
  tab = open_panel("Stars", real_sky())
  use_list(tab, list)
  expect tab.has_text(css("dialog .alert"), "Name their column ra_hours or ra_deg in a header")
  tab.type("One star to a line", "name, RA_hours, dec\n{list}")
  tab.click("Use this list")
  tab.click(role(:tab, "Tour"))
  tab.click("Download as CSV")
  expect csv.rows(tab.downloads()[0].text(), ',')[1][1..3].join(" ") == "Sirius 101.287500"
}

test "a list can come from a file, or be invented" {
  tab = open_panel("Stars", real_sky())
  tab.click("Change list")
  tab.add_file("stars.csv", "text/csv", "name,ra,dec\nAldebaran,68.98,16.509".bytes)
  tab.drop_files(css(".drop-zone"), ["stars.csv"])
  tab.click("Use this list")
  expect tab.texts(css(".next h2")) == ["Aldebaran Next, 1 of 1"]
  tab.click("Change list")
  tab.click("Use invented stars")
  expect tab.count(css(".marker")) > 50
}

test "a list that's half typed is still there, however its dialog was left" {
  tab = open_panel("Stars", real_sky())
  tab.click("Change list")
  tab.type("One star to a line", "Procyon, 07:39")
  way_out = each("Escape", "Cancel", "Use invented stars")
  if way_out == "Escape" { tab.press("escape") } else { tab.click(way_out) }
  for panel in ["Telescope", "Stars"] { tab.click(role(:tab, panel)) }
  tab.click("Change list")
  expect tab.value("One star to a line") == "Procyon, 07:39"
}

test "a list that's renumbered keeps its names, and so which star was measured" {
  (suhail, sirius) = ("Suhail,136.999,-43.433", "Sirius,101.287,-16.716")
  tab = open_panel("Stars", twelve_stars())
  use_list(tab, "id,name,ra,dec\n1,{suhail}\n2,{sirius}\n3,Rigel,78.634,-8.202")
  expect tab.texts(css(".next h2")) == ["Suhail Next, 1 of 3"]
  tab.click(role(:button, "Measured"))
  use_list(tab, "id,name,ra,dec\n1,Canopus,95.988,-52.696\n2,{suhail}\n3,{sirius}")
  expect tab.texts(css(".star-list tr:has(.measured)")) == ["Suhail 76.5° 1 Measured"]
  expect card_says(tab, "Canopus", "03:02:00")
  expect saved_run(tab).tour().visits.map(it => it.star.name) == ["Canopus", "Sirius"]
}

test "a catalog number is the name if there's no other, wherever it stands" {
  tab = open_panel("Stars", twelve_stars())
  use_list(
    tab,
    each("ra,dec,mag,hip\n101.287,-16.716,-1.5,32349", "hip,ra,dec\n32349,101.287,-16.716"),
  )
  expect saved_run(tab).stars.size == 1 and card_says(tab, "32349", "03:00:29")
}

test "a list with no column of names is refused" {
  tab = open_panel("Stars", twelve_stars())
  use_list(tab, "ra,dec,mag\n101.287,-16.716,-1.5")
  expect saved_run(tab) == twelve_stars()
  expect tab.texts(css("dialog .alert"))
    == ["Line 1: the header has no column of names. Add one, and call it “name”."]
}

test "a header can give both coordinates in degrees" {
  tab = open_panel("Stars", twelve_stars())
  use_list(tab, "name,ra_deg,DEC_DEG\nSirius,101.287,-16.716")
  expect card_says(tab, "Sirius", "03:00:29", cable: "-72.9°")
}

test "a file's lines can end in a carriage return alone" {
  tab = open_panel("Stars", twelve_stars())
  tab.click("Change list")
  tab.add_file("stars.csv", "text/csv", "name,ra,dec\rSirius,101.287,-16.716\r".bytes)
  tab.drop_files(css(".drop-zone"), ["stars.csv"])
  tab.click("Use this list")
  expect card_says(tab, "Sirius", "03:00:29", cable: "-72.9°")
}

test "a list can have full titles, semicolons and typographic minus signs" {
  tab = open_panel("Stars", twelve_stars())
  use_list(
    tab,
    "Right Ascension;Declination;Magnitude;Star\n06 45 09;\u{2212}16 42 58;\u{2212}1.5;Sirius",
  )
  expect card_says(tab, "Sirius", "03:00:29") and saved_run(tab).stars[0].magnitude == -1.5
  expect csv_row(tab, 1).starts_with("1,Sirius,101.287500,-16.716111,")
}
