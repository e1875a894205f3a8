// Lists of characters, for the tests of both rules for names.

pub fn every_character() -> List<Char> {
  var characters = List<Char>()
  for code in 0..0x110000 { characters.push(Char.of(code) else continue) }
  characters
}

// This is written apart from the two sets in characters.stet, to check them.
pub fn leaves_no_mark(character: Char) -> Bool {
  unicode.category(character) is :control | :space_separator | :line_separator
      | :paragraph_separator
    or unicode.is_default_ignorable(character)
    or character == '\u{2800}'
}
