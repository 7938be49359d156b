// Reads a star list that someone has pasted or opened.
import csv
import ./sky { Latitude, RightAscension, Star }

// This has room for the whole Bright Star Catalogue, and still fits in a browser's storage.
pub const max_stars = 10_000

pub data BadList { reason: Text }

// The unit that a header gives its right ascensions.
table Unit | hint: Str {
  unstated | "such as 06:45:09 or 101.287"
  hours    | "which under ra_hours is from 0 to 24, such as 6.7525"
  degrees  | "which under ra_deg is a plain number, such as 101.287"
}

// Where each value is in a row.
type Columns {
  count: Int = 4,
  name: Int = 0,
  ra: Int = 1,
  ra_unit: Unit = :unstated,
  dec: Int = 2,
  is_dec_plain: Bool = false,
  magnitude: Int? = 3,
}

// Each row is a name, a right ascension, a declination and perhaps a magnitude. A header may put
// them in another order. One bad row refuses the whole list, so that no star goes missing unseen.
pub fn read(text: Str) -> List<Star> fails BadList {
  var stars = List<Star>(), names = Set<Text>(), columns = Columns {}, may_be_hours = true
  tidied = text.replace("\u{feff}", "").replace("\r\n", "\n").replace("\r", "\n")
  for index, line in tidied.lines() {
    if line.is_blank() or line.trim().starts_with("#") { continue }
    {
      cells = split_cells(line)
      if stars.is_empty() and read_header(cells, columns) is some(named) {
        columns = named
        continue
      }

      star = read_star(cells, columns)
      if not names.add(star.name) { refuse("“{star.name}” is listed twice.") }
      if cells[columns.ra].to_float() is none or star.ra > 24.0 { may_be_hours = false }
      stars.push(star)
    } catch problem {
      refuse("Line {index + 1}: {problem.reason}")
    }
  }

  if stars.is_empty() { refuse("There are no stars in that list.") }
  if stars.size > max_stars {
    refuse("A list can have at most {max_stars.with_commas()} stars.")
  }

  if columns.ra_unit == :unstated and stars.size >= 3 and may_be_hours {
    refuse(
      "These right ascensions could be in hours or in degrees. Name their column ra_hours or "
        + "ra_deg in a header, as in “name, ra_hours, dec, mag”."
    )
  }

  stars
}

fn refuse(reason: Str) -> never { fail BadList { reason } }

fn split_cells(line: Str) -> List<Text> {
  rows = csv.rows(line, csv.guess_separator(line)) catch _ { refuse("its quotes don't match.") }
  rows.flat_map(row => row.map(cell => Text(cell.trim())))
}

fn read_header(cells: [Text], so_far: Columns) -> Columns? {
  titles = cells.map(cell => cell.lower_ascii())
  ra = titles.find_where(title => unit_of(title) != :unstated)
    else try titles.find_where(title => quantity_of(title) == :ra)
  dec = titles.find("dec_deg") else titles.find_where(title => quantity_of(title) == :dec) else {
    // This may be the row of a star that's called Ra.
    if cells.get(so_far.ra) is some(cell) and read_ra(cell, so_far.ra_unit) is not none {
      return none
    }

    refuse("the header has no declination column. Call it “dec” or “dec_deg”.")
  }

  Columns {
    count: titles.size,
    name: name_column(titles)
      else refuse("the header has no column of names. Add one, and call it “name”."),
    ra,
    ra_unit: unit_of(titles[ra]),
    dec,
    is_dec_plain: titles[dec] == "dec_deg",
    magnitude: titles.find_where(title => quantity_of(title) == :magnitude),
  }
}

fn name_column(titles: [Text]) -> Int? {
  titles.find("name")
    else titles.find("star")
    else titles.find("id")
    else titles.find_where(title => quantity_of(title) is none)
}

type Quantity = ra | dec | magnitude

table quantity_of(title: Str) -> Quantity? {
  "ra" or "raj2000" or "right ascension" or "ra_hours" or "ra_deg" => :ra
  "dec" or "dej2000" or "declination" or "dec_deg" => :dec
  "mag" or "vmag" or "magnitude" => :magnitude
  else                           => none
}

table unit_of(title: Str) -> Unit {
  "ra_hours" => :hours
  "ra_deg"   => :degrees
  else       => :unstated
}

fn read_star(cells: [Text], columns: Columns) -> Star {
  if cells.size <= max(columns.name, max(columns.ra, columns.dec)) or cells[columns.name] == "" {
    refuse("a star needs a name, a right ascension and a declination, with commas between them.")
  }

  // A stray comma moves every later value to the wrong column, where it may still be a number.
  if cells.size > columns.count {
    refuse(
      "it has {cells.size} values for {columns.count} columns. "
        + "Write decimals with a point, and name any other columns in a header."
    )
  }

  (name, ra, dec) = (cells[columns.name], cells[columns.ra], cells[columns.dec])
  var star = Star {
    name,
    ra: read_ra(ra, columns.ra_unit)
      else refuse("“{ra}” isn't a right ascension, {columns.ra_unit.hint}."),
    dec: read_dec(dec, columns.is_dec_plain)
      else refuse("“{dec}” isn't a declination, {dec_hint(columns.is_dec_plain)}."),
  }

  if columns.magnitude is some(at) and cells.get(at) is some(cell) and cell != "" {
    star.magnitude = cell.replace("−", "-").to_float() else refuse("“{cell}” isn't a magnitude.")
  }

  star
}

// A plain number is in degrees unless the header says otherwise, and one with minutes is in hours.
fn read_ra(text: Str, unit: Unit) -> RightAscension? {
  RightAscension.of(match unit {
    :unstated => text.to_float() else (15.0 * try read_sixtieths(text))
    :hours => 15.0 * (text.to_float() else try read_sixtieths(text))
    :degrees => try text.to_float()
  })
}

table dec_hint(is_plain: Bool) -> Str {
  true  => "which under dec_deg is a plain number, such as -16.716"
  false => "such as -16:42:58 or -16.716"
}

fn read_dec(text: Str, is_plain: Bool) -> Latitude? {
  signed = text.replace("−", "-")
  if signed.to_float() is some(degrees) { return Latitude.of(degrees) }
  if is_plain { return none }

  // The sign is read apart from the degrees, or -00:30 would come out positive.
  if signed.strip_prefix("-") is some(south) { return Latitude.of(-(try read_sixtieths(south))) }
  Latitude.of(try read_sixtieths(signed.strip_prefix("+") else signed))
}

// Reads "6:45", "06:45:08.9" or "06 45 08.9".
fn read_sixtieths(text: Str) -> F64? {
  spaced = text.replace(":", " ")
  parts = spaced.words().list()
  if parts.size is not 2 | 3 { return none }
  var total = 0.0
  for place, part in parts {
    value = try part.to_float()
    if not part[0].is_digit() or (place > 0 and value >= 60.0) { return none }
    total += value / 60.0.powi(place)
  }

  total
}
