fn outcome(across: Str, up: Str) -> Text {
  offset = Entry { across, up }.read() catch bad { return bad.reason }
  shown = Entry.showing(offset)
  "{shown.across}|{shown.up}"
}

test outcome {
  "24", "-30"      => "24.0|-30.0"
  " +1.26 ", "−.5" => "1.3|-0.5"
  "3600", "-3600"  => "3600.0|-3600.0"
  "0", "-0.04"     => "0.0|0.0"
  "", "  "         => "|"
  "24", ""         => "“Up” is blank. Fill in both fields, or neither."
  " ", "0"         => "“Across” is blank. Fill in both fields, or neither."
  "3601", "0"      => "“Across” has to be from -3600 to 3600."
  "0", "-3600.01"  => "“Up” has to be from -3600 to 3600."
  "1,5", "0"       => "“Across” has to be a number, such as -12.5."
  "0", "nan"       => "“Up” has to be a number, such as -12.5."
  "-", "-"         => "“Across” has to be a number, such as -12.5."
}

test "every offset reads back as it's shown, and every half of a tenth rounds away from zero" {
  for tenths in 0..36_000 {
    offset = Offset { across: tenths, up: -tenths }
    shown = Entry.showing(offset)
    expect shown.read() == offset
    halfway = Entry { across: "{shown.across}5", up: "-{shown.across}5" }
    expect halfway.read() == Offset { across: tenths + 1, up: -tenths - 1 }
  }
}
