// Reads a star list that someone has pasted or opened.
import csv
import ./sky { Latitude, RightAscension, Star }
import ./typed_number { with_plain_minus }

// This has room for the whole Bright Star Catalogue, and still fits in a browser's storage.
pub const max_list_size = 10_000

pub data BadList { reason: Text }

type Quantity = ra | dec | magnitude

// What a column holds, and how that may be spelled. `wanted` ends a refusal.
table Format | quantity: Quantity | has_unit: Bool | wanted: Str {
  ra         | :ra                | false          | "a right ascension, such as 06:45:09 or 101.287"
  ra_hours   | :ra                | true           | "a right ascension, which under ra_hours is from 0 to 24, such as 6.7525"
  ra_deg     | :ra                | true           | "a right ascension, which under ra_deg is a plain number, such as 101.287"
  dec        | :dec               | false          | "a declination, such as -16:42:58 or -16.716"
  dec_deg    | :dec               | true           | "a declination, which under dec_deg is a plain number, such as -16.716"
  magnitude  | :magnitude         | false          | "a magnitude"
}

// These are all the titles that a header is read by, in lower case. Those for names are best first.
const name_titles: List<Text> = ["name", "star", "id"]

table format_of(title: Str) -> Format? {
  "ra" or "raj2000" or "right ascension" => :ra
  "ra_hours"                             => :ra_hours
  "ra_deg"                               => :ra_deg
  "dec" or "dej2000" or "declination"    => :dec
  "dec_deg"                              => :dec_deg
  "mag" or "vmag" or "magnitude"         => :magnitude
  else                                   => none
}

type Column { at: Int, format: Format }

// Where each value is in a row. The defaults are for a list with no header.
type Columns {
  count: Int = 4,
  name: Int = 0,
  ra: Column = Column { at: 1, format: :ra },
  dec: Column = Column { at: 2, format: :dec },
  magnitude: Column? = Column { at: 3, format: :magnitude },
}

// What the rows so far have given.
type Reading {
  columns: Columns = Columns {},
  stars: List<Star> = [],
  names: Set<Text> = Set(),
  has_only_small_plain_ras: Bool = true,
}

// Each row is a name, a right ascension, a declination and perhaps a magnitude. A header may put
// them in another order. One bad row refuses the whole list.
pub fn read(text: Str) -> List<Star> fails BadList {
  var reading = Reading {}
  for index, line in tidied(text).lines() {
    if is_ignored(line) { continue }
    reading.add_row(split_cells(line)) catch bad { refuse("Line {index + 1}: {bad.reason}") }
  }

  if reading.stars.is_empty() { refuse("There are no stars in that list.") }
  if reading.stars.size > max_list_size {
    refuse("A list can have at most {max_list_size.with_commas()} stars.")
  }

  if reading.may_be_in_hours() {
    refuse(
      "These right ascensions could be in hours or in degrees. Name their column ra_hours or "
        + "ra_deg in a header, as in “name, ra_hours, dec, mag”."
    )
  }

  take reading.stars
}

fn refuse(reason: Str) -> never { fail BadList { reason } }

// The text without byte order marks, and with a line feed for each kind of line end.
fn tidied(text: Str) -> Text {
  text.replace("\u{feff}", "").replace("\r\n", "\n").replace("\r", "\n")
}

// A line that begins with # is a comment, even if it was meant as a header or a star.
fn is_ignored(line: Str) -> Bool { line.is_blank() or line.trim().starts_with("#") }

fn split_cells(line: Str) -> List<Text> {
  rows = csv.rows(line, csv.guess_separator(line)) catch _ { refuse("its quotes don't match.") }
  rows.flat_map(row => row.map(cell => Text(cell.trim())))
}

fn Reading.add_row(edit self, cells: [Text]) {
  if @stars.is_empty() and read_header(cells, @columns) is some(named) {
    @columns = named
    return
  }

  star = read_star(cells, @columns)
  if not @names.add(star.name) { refuse("“{star.name}” is listed twice.") }
  if cells[@columns.ra.at].to_float() is none or star.ra > 24.0 {
    @has_only_small_plain_ras = false
  }

  @stars.push(star)
}

// One or two stars might really lie within the first 24°, but more are likelier to be in hours.
fn Reading.may_be_in_hours(self) -> Bool {
  not @columns.ra.format.has_unit and @stars.size >= 3 and @has_only_small_plain_ras
}

// This is none if the row isn't a header.
fn read_header(cells: [Text], so_far: Columns) -> Columns? {
  titles = cells.map(cell => cell.lower_ascii())
  ra = try find_column(titles, :ra)
  dec = find_column(titles, :dec) else {
    // This may be the row of a star that's called Ra.
    if cells.get(so_far.ra.at) is some(cell) and read_ra(cell, so_far.ra.format) is not none {
      return none
    }

    refuse("the header has no declination column. Call it “dec” or “dec_deg”.")
  }

  name = name_column(titles)
    else refuse("the header has no column of names. Add one, and call it “name”.")
  Columns { count: titles.size, name, ra, dec, magnitude: find_column(titles, :magnitude) }
}

// The first column of this quantity whose title gives its unit, or else the first of any.
fn find_column(titles: [Text], quantity: Quantity) -> Column? {
  var found = List<Column>()
  for at, title in titles {
    if format_of(title) is some(format) and format.quantity == quantity {
      found.push(Column { at, format })
    }
  }

  found.first_where(column => column.format.has_unit) else found.first()
}

fn name_column(titles: [Text]) -> Int? {
  name_titles.filter_map(title => titles.find(title)).first()
    else titles.find_where(title => format_of(title) is none)
}

fn read_star(cells: [Text], columns: Columns) -> Star {
  (ra, dec) = (columns.ra, columns.dec)
  if cells.size <= max(columns.name, max(ra.at, dec.at)) or cells[columns.name] == "" {
    refuse("a star needs a name, a right ascension and a declination, with commas between them.")
  }

  // A stray comma moves every later value to the wrong column, where it may still be a number.
  if cells.size > columns.count {
    refuse(
      "it has {cells.size} values for {columns.count} columns. "
        + "Write decimals with a point, and name any other columns in a header."
    )
  }

  var star = Star {
    name: cells[columns.name],
    ra: read_ra(cells[ra.at], ra.format) else refuse(ra.complaint(cells)),
    dec: read_dec(cells[dec.at], dec.format) else refuse(dec.complaint(cells)),
  }

  if columns.magnitude is some(column) and cells.get(column.at) is some(cell) and cell != "" {
    star.magnitude = with_plain_minus(cell).to_float() else refuse(column.complaint(cells))
  }

  star
}

fn Column.complaint(self, cells: [Text]) -> Text { "“{cells[@at]}” isn't {@format.wanted}." }

// A plain number is in degrees unless the header says otherwise, and one with minutes is in hours.
fn read_ra(text: Str, format: Format) -> RightAscension? {
  if text.to_float() is some(plain) {
    return RightAscension.of(if format == :ra_hours { 15.0 * plain } else { plain })
  }

  if format == :ra_deg { return none }
  RightAscension.of(15.0 * try read_sixtieths(text))
}

fn read_dec(text: Str, format: Format) -> Latitude? {
  signed = with_plain_minus(text)
  if signed.to_float() is some(plain) { return Latitude.of(plain) }
  if format == :dec_deg { return none }

  // The sign is read apart from the degrees, or -00:30 would come out positive.
  if signed.strip_prefix("-") is some(south) { return Latitude.of(-(try read_sixtieths(south))) }
  Latitude.of(try read_sixtieths(signed.strip_prefix("+") else signed))
}

// Reads "6:45", "06:45:08.9" or "06 45 08.9".
fn read_sixtieths(text: Str) -> F64? {
  spaced = text.replace(":", " ")
  parts = spaced.words().list()
  if parts.size is not 2 | 3 { return none }
  var total = 0.0
  for place, part in parts {
    value = try part.to_float()
    if not part[0].is_digit() or (place > 0 and value >= 60.0) { return none }
    total += value / 60.0.powi(place)
  }

  total
}
