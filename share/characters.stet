// The characters that leave no mark. There are two sets, since the two rules for names differ.
//
// The guide's rule only saves an administrator from a slip, so it ignores spaces and the usual
// invisible characters, and any symbol tells two names apart. The rule for people has to hold
// against a moderator who would pass for a colleague, so its set has the rare ones too. It leaves
// out spaces, since a space parts a letter from an accent, and is allowed in a right-to-left name.
import unicode

const blank_braille: Char = '\u{2800}'

// For the guide's names: whether it's a space, or one of the usual invisible characters.
pub fn is_space_or_invisible(character: Char) -> Bool {
  character.is_space()
    or character == blank_braille
    or unicode.is_default_ignorable(character)
    or unicode.category(character) is :control
}

// For people's names: whether it draws nothing, and isn't a space.
pub fn is_undrawn(character: Char) -> Bool {
  unicode.is_default_ignorable(character)
    or unicode.category(character) is :control | :format | :line_separator | :paragraph_separator
    or character == blank_braille
    or is_blank_by_design(character)
}

// Unicode files these as symbols, letters or marks.
table is_blank_by_design(character: Char) -> Bool {
  '\u{fffc}'  => true  // object replacement character
  '\u{13441}' => true  // Egyptian hieroglyph full blank
  '\u{13442}' => true  // Egyptian hieroglyph half blank
  '\u{16fe4}' => true  // Khitan small script filler
  '\u{1d159}' => true  // musical symbol null notehead
  else        => false
}
