// How far the telescope was moved to center a star, and how that's typed.
import json { Json }
import ./typed_number { read_number }

// An offset counts whole tenths of an arcsecond, so that it reads back just as it was entered.
pub type Tenths = Int where -36_000 <= it <= 36_000

// Both are distances on the sky. `across` is toward greater azimuth.
pub data Offset { across: Tenths, up: Tenths }
pub Offset is Json

pub fn in_arcseconds(tenths: Tenths) -> F64 { F64(tenths) / 10.0 }

// An offset as text. Two blanks stand for no offset.
pub data Entry { across: Text = "", up: Text = "" }

pub data BadEntry { reason: Text }

pub fn Entry.showing(offset: Offset?) -> Entry {
  known = offset else return Entry {}
  Entry { across: in_arcseconds(known.across).to_fixed(1), up: in_arcseconds(known.up).to_fixed(1) }
}

pub fn Entry.is_blank(self) -> Bool { @across.is_blank() and @up.is_blank() }

pub fn Entry.read(self) -> Offset? fails BadEntry {
  if @is_blank() { return none }
  Offset { across: read_field("Across", @across), up: read_field("Up", @up) }
}

fn read_field(label: Str, text: Str) -> Tenths {
  if text.is_blank() {
    refuse("“{label}” is blank. Fill in both fields, or neither.")
  }

  arcseconds = read_number(text) else refuse("“{label}” has to be a number, such as -12.5.")
  if arcseconds.abs() > 3600.0 { refuse("“{label}” has to be from -3600 to 3600.") }
  (arcseconds * 10.0).round().to_int() else panic("it's within the range")
}

fn refuse(reason: Str) -> never { fail BadEntry { reason } }
