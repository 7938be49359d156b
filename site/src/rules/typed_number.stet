// Reads a number that someone has typed, or pasted from a typeset page.
import unicode

pub fn read_number(text: Str) -> F64? { unicode.trim(text).replace("−", "-").to_float() }
