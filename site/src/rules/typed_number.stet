// Reads a number that someone has typed, or pasted from a typeset page.
import unicode

// A typeset page has the typographic minus, U+2212, where a keyboard gives a hyphen.
pub fn with_plain_minus(text: Str) -> Text { text.replace("−", "-") }

pub fn read_number(text: Str) -> F64? { with_plain_minus(unicode.trim(text)).to_float() }
