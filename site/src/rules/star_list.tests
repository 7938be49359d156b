import random

fn problem(text: Str) -> Text {
  _ = read(text) catch bad { return bad.reason }
  "none"
}

test "coordinates are read as degrees, or as hours and sixtieths" {
  expect read("# Tonight\nA, 101.25, -16.5, -1.4\r\n\nB\t06 45 00\t+16:30\nC;0:30;−00:30:00") == [
    Star { name: "A", ra: 101.25, dec: -16.5, magnitude: -1.4 },
    Star { name: "B", ra: 101.25, dec: 16.5 },
    Star { name: "C", ra: 7.5, dec: -0.5 },
  ]
}

test "a header can put the columns in any order" {
  expect read("\u{feff}Dec,Notes,RA,Name\n10,double,20,\"Mira, A\"")
    == [Star { name: "Mira, A", ra: 20.0, dec: 10.0 }]
}

// Each column has its own value for Sirius, so a name shows which one it came from.
table SiriusColumn | title: Str | cell: Str {
  name             | "name"     | "Sirius"
  star             | "star"     | "alf CMa"
  id               | "id"       | "7"
  hip              | "hip"      | "32349"
  notes            | "notes"    | "double"
  ra               | "ra"       | "101.25"
  ra_deg           | "ra_deg"   | "101.250"
  raj2000          | "raj2000"  | "06:45"
  dec              | "dec"      | "-16.5"
  dej2000          | "dej2000"  | "-16:30"
  dec_deg          | "dec_deg"  | "-16.50"
  mag              | "mag"      | "-1.5"
  vmag             | "vmag"     | "-1.50"
}

test "whatever columns a header has, they're read rightly, or it's told which it lacks" (
  seed: u32,
) {
  var rng = random.new(seed)
  for _ in 0..20 {
    ra = [SiriusColumn.ra, :ra_deg, :raj2000][rng.below(3)]
    var columns = SiriusColumn.all.filter(it => it == ra or rng.below(3) == 0)
    rng.shuffle(edit columns)
    header = columns.map(it => it.title).join(",")
    list = "{if rng.below(2) == 0 { header.upper_ascii() } else { header }}\n"
      + columns.map(it => it.cell).join(",")
    named_by = [SiriusColumn.name, :star, :id].first_where(it => columns.has(it))
      else columns.first_where(it => it is :hip | :notes)
    if not columns.any(it => it is :dec | :dej2000 | :dec_deg) {
      expect problem(list) == "Line 1: {no_declination}"
    } else if named_by is some(column) {
      expect read(list).map(it => (it.name, it.ra, it.dec)) == [(column.cell, 101.25, -16.5)]
    } else {
      expect problem(list).starts_with("Line 1: the header has no column of names.")
    }
  }
}

test "a star's row isn't taken for a header because it says Ra" {
  expect read("Ra,101.25,-16.5") == [Star { name: "Ra", ra: 101.25, dec: -16.5 }]
  expect read("name,notes,ra,dec\nA,ra,06:45,-16.5") == [Star { name: "A", ra: 101.25, dec: -16.5 }]
  expect problem("Ra,101.25,-91").starts_with("Line 1: “-91” isn't a declination")
}

table Ending | text: Str {
  lf         | "\n"
  cr_lf      | "\r\n"
  cr         | "\r"
}

type Line = star | comment | blank

test "however its lines end, a list has the same stars and line numbers" (
  lines: List<(Line, Ending)>,
) {
  var text = "name,ra,dec\r", names = List<Text>()
  for i, (line, ending) in lines {
    if line == :star { names.push("S{i}") }

    // A blank line has a space, or a CR before it and its LF would be one ending.
    text.add(match line {
      :star => "\"S{i}\",100,2"
      :comment => "# note"
      :blank => " "
    })

    text.add(ending.text)
  }

  expect read("{text}Last,100,2").map(it => it.name) == names + ["Last"]
  expect problem("{text}Last,100").starts_with("Line {lines.size + 2}: a star needs")
}

test "a mistake is reported with its line" {
  expect problem("A,1,2\n\nA,3,4") == "Line 3: “A” is listed twice."
  expect problem("A,25:00,2").starts_with("Line 1: “25:00” isn't a right ascension")
  expect problem("A,1,91").starts_with("Line 1: “91” isn't a declination")
  expect problem("A,1,10:60").starts_with("Line 1: “10:60” isn't a declination")
  expect problem("A,1,2,bright") == "Line 1: “bright” isn't a magnitude."
  expect problem("A,1").starts_with("Line 1: a star needs a name")
  expect problem("name,ra,dec\n") == "There are no stars in that list."
}

test "decimal commas don't put a star somewhere else" {
  expect problem("Sirius, 101,28, -16,71").starts_with("Line 1: it has 5 values for 4 columns.")
  expect problem("name,ra,dec\nSirius,06:45:09,-16,71").starts_with("Line 2: it has 4 values for 3")
}

const in_hours = "Sirius, 6.7525, -16.716\nCanopus, 6.3992, -52.696\nRegulus, 10.1395, 11.967"

test "a list that may be in decimal hours is refused until its header names the unit" {
  for header in ["", "name, ra, dec\n"] {
    reason = problem(header + in_hours)
    expect reason.contains("ra_hours") and reason.contains("ra_deg")
  }

  expect read("name, RA_hours, dec\n{in_hours}")[0].ra.to_fixed(6) == "101.287500"
  expect read("name, ra_deg, dec\n{in_hours}").map(star => star.ra) == [6.7525, 6.3992, 10.1395]
  expect problem("name, ra_hours, dec\nSirius, 101.287, -16.716").starts_with("Line 2: “101.287”")
}

type Hours = Int where 0 <= it < 24
type Degrees = Int where 0 <= it < 90
type Sixtieths = Int where 0 <= it < 60

test "however a position is punctuated, it's read as that position or refused" (
  ra: (Hours, Sixtieths),
  dec: (Degrees, Sixtieths),
  is_south: Bool,
) {
  sign = if is_south { "-" } else { "+" }
  (around, up) = (15.0 * F64(ra.0) + F64(ra.1) / 4.0, F64(dec.0) + F64(dec.1) / 60.0)
  usual: List<Text> = [
    "A|{around.to_fixed(4)}|{sign}{up.to_fixed(4)}",
    "A|{ra.0}:{ra.1}|{sign}{dec.0}:{dec.1}",
  ]

  for row in usual {
    for list in [row, "{row}|2", "name|ra|dec\n{row}", "name|ra|dec|mag|notes\n{row}||"] {
      for separator in [",", ", ", ";", "\t"] {
        for spelling in [list, list.replace(".", ","), list.replace(":", "|")] {
          stars = read(spelling.replace("|", separator)) catch _ {
            expect spelling != list
            continue
          }

          expect stars.size == 1 and stars[0].ra.is_near(around, 0.0001)
          expect stars[0].dec.is_near(if is_south { -up } else { up }, 0.0001)
        }
      }
    }
  }
}

type Places = List<(Hours, Sixtieths)> where 3 <= it.size <= 8

fn list_under(title: Str, ras: [Text]) -> Text {
  rows = List.filled_by(ras.size, i => "S{i},{ras[i]},0").join("\n")
  if title == "" { rows } else { "name,{title},dec\n{rows}" }
}

test "whatever unit a list is in, its stars are put in their places or it's refused" (
  places: Places,
) {
  hours = places.map(it => F64(it.0) + F64(it.1) / 60.0)
  spellings: List<(Text, List<Text>, Bool)> = [
    ("ra_hours", hours.map(it => it.to_fixed(6)), true),
    ("ra_deg", hours.map(it => (15.0 * it).to_fixed(6)), places.all(it => it <= (1, 36))),
    ("ra_hours", places.map(it => "{it.0}:{it.1}"), false),
  ]

  for (unit, ras, is_ambiguous) in spellings {
    titles: List<Text> = ["", "ra", "RAJ2000", unit, unit.upper_ascii()]
    for title in titles {
      list = list_under(title, ras)
      if is_ambiguous and title.lower_ascii() != unit {
        expect problem(list).contains("ra_hours") and problem(list).contains("ra_deg")
      } else {
        expect read(list).map(it => it.ra.to_fixed(2)) == hours.map(it => (15.0 * it).to_fixed(2))
      }
    }
  }
}

fn ras_read(title: Str, ras: List<Text>) -> List<F64>? {
  stars = read(list_under(title, ras)) catch _ { return none }
  stars.map(star => F64(star.ra))
}

test "a list with no unit is refused just if it has three or more plain numbers, none over 24" {
  expect ras_read("", ["0", "1", "24"]) is none
  expect ras_read("", ["1", "24"]) == [1.0, 24.0]
  expect ras_read("", ["0", "24.001", "1"]) == [0.0, 24.001, 1.0]
  expect ras_read("", ["0", "1:00", "2"]) == [0.0, 15.0, 2.0]
}

test "hours run from 0 to 24, and degrees are only plain numbers" {
  expect ras_read("ra_hours", ["0", "24", "06 30"]) == [0.0, 360.0, 97.5]
  expect ras_read("ra_hours", ["24.001"]) is none and ras_read("ra_hours", ["-0.001"]) is none
  expect ras_read("ra_deg", ["360"]) == [360.0]
  expect ras_read("ra_deg", ["06:30"]) is none and ras_read("ra_deg", ["06 30 00"]) is none
}

test "of two columns of right ascension, the one that names its unit is read" {
  expect read("name,ra,ra_deg,dec\nSirius,6.7525,101.287,-16.716")[0].ra == 101.287
}

test "of two columns that name their unit, the first is read" {
  expect read("name,ra_hours,ra_deg,dec\nSirius,6.7525,100,-16.716")[0].ra.to_fixed(6)
    == "101.287500"
  expect read("name,ra_deg,ra_hours,dec\nSirius,100,6.7525,-16.716")[0].ra == 100.0
}

test "dec_deg takes only plain numbers, and is read in place of dec" {
  expect problem("name,ra_deg,dec_deg\nSirius,101.287,-16:42:58")
    == "Line 2: “-16:42:58” isn't a declination, which under dec_deg is a plain number, such as -16.716."
  expect problem("name,ra,dec_deg\nA,1,90.1").starts_with("Line 2: “90.1” isn't a declination")
  expect read("name,ra,dec,dec_deg\nSirius,101.287,-16:00,−16.716")[0].dec == -16.716
}

const no_declination = "the header has no declination column. Call it “dec” or “dec_deg”."

test "a header with no declination is refused for that" {
  expect problem("name,ra_deg,delta\nSirius,101.287,-16.716") == "Line 1: {no_declination}"
}

test "a magnitude that couldn't be saved is refused" {
  magnitude = each("nan", "inf", "-inf", "1e999")
  expect problem("A,1,2,{magnitude}") == "Line 1: “{magnitude}” isn't a magnitude."
}

test "a list has a largest size" {
  rows = List.filled_by(max_list_size + 1, i => "S{i},100,2")
  expect read(rows[1..].join("\n")).size == max_list_size
  expect problem(rows.join("\n")) == "A list can have at most 10,000 stars."
}

test "any text is either read or refused" (ra: Text, dec: Text) { _ = problem("A,{ra},{dec}") }
