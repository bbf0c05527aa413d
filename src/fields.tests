const blanks: Str = " \t\n\u{85}\u{A0}\u{200A}\u{3000}\u{200B}\u{200C}\u{200D}\u{2060}\u{FEFF}"

fn blank_text(picks: [u8]) -> Text {
  chars = blanks.char_list()
  picks.map(pick => "{chars[Int(pick) % chars.size]}").join("")
}

test "a name is blank just if all of its characters are" (left: List<u8>, right: List<u8>) {
  (start, end) = (blank_text(left), blank_text(right))
  expect Name.of(start + end) is none

  // All but the first are next to a blank one.
  for other in ["H", "\u{200E}", "\u{2061}", "\u{FEFE}", "\u{FF00}"] {
    expect (Name.of("{start}{other}{end}") is not none) == (left.size + right.size < 200)
  }
}
