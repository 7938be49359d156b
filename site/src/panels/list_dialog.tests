import test_tabs { BrowserTab, css, role }
import ../page_helpers { card_says, open_panel, saved_run }
import ../results_helpers { csv_row }
import ../rules/twelve_stars { twelve_stars }

with test_tabs

fn use_list(tab: BrowserTab, list: Str) {
  tab.click("Change list")
  tab.type("One star to a line", list)
  tab.click("Use this list")
}

test "a list that's renumbered keeps its names, and so which star was measured" {
  (suhail, sirius) = ("Suhail,136.999,-43.433", "Sirius,101.287,-16.716")
  tab = open_panel("Stars", twelve_stars())
  use_list(tab, "id,name,ra,dec\n1,{suhail}\n2,{sirius}\n3,Rigel,78.634,-8.202")
  expect tab.texts(css(".next h2")) == ["Suhail Next, 1 of 3"]
  tab.click(role(:button, "Measured"))
  use_list(tab, "id,name,ra,dec\n1,Canopus,95.988,-52.696\n2,{suhail}\n3,{sirius}")
  expect tab.texts(css(".star-list tr:has(.measured)")) == ["Suhail 76.5° 1 Measured"]
  expect card_says(tab, "Canopus", "03:02:00")
  expect saved_run(tab).tour().visits.map(it => it.star.name) == ["Canopus", "Sirius"]
}

test "a catalog number is the name if there's no other, wherever it stands" {
  tab = open_panel("Stars", twelve_stars())
  use_list(
    tab,
    each("ra,dec,mag,hip\n101.287,-16.716,-1.5,32349", "hip,ra,dec\n32349,101.287,-16.716"),
  )
  expect saved_run(tab).stars.size == 1 and card_says(tab, "32349", "03:00:29")
}

test "a list with no column of names is refused" {
  tab = open_panel("Stars", twelve_stars())
  use_list(tab, "ra,dec,mag\n101.287,-16.716,-1.5")
  expect saved_run(tab) == twelve_stars()
  expect tab.texts(css("dialog .alert"))
    == ["Line 1: the header has no column of names. Add one, and call it “name”."]
}

test "a header can give both coordinates in degrees" {
  tab = open_panel("Stars", twelve_stars())
  use_list(tab, "name,ra_deg,DEC_DEG\nSirius,101.287,-16.716")
  expect card_says(tab, "Sirius", "03:00:29", cable: "-72.9°")
}

test "a file's lines can end in a carriage return alone" {
  tab = open_panel("Stars", twelve_stars())
  tab.click("Change list")
  tab.add_file("stars.csv", "text/csv", "name,ra,dec\rSirius,101.287,-16.716\r".bytes)
  tab.drop_files(css(".drop-zone"), ["stars.csv"])
  tab.click("Use this list")
  expect card_says(tab, "Sirius", "03:00:29", cable: "-72.9°")
}

test "a list can have full titles, semicolons and typographic minus signs" {
  tab = open_panel("Stars", twelve_stars())
  use_list(
    tab,
    "Right Ascension;Declination;Magnitude;Star\n06 45 09;\u{2212}16 42 58;\u{2212}1.5;Sirius",
  )
  expect card_says(tab, "Sirius", "03:00:29") and saved_run(tab).stars[0].magnitude == -1.5
  expect csv_row(tab, 1).starts_with("1,Sirius,101.287500,-16.716111,")
}
