// The kinds of text that people type. A form shows the message that follows each `where`.
import unicode

// Spaces, punctuation and invisible characters alone don't count as writing.
pub fn is_written(text: Str) -> Bool {
  for character in text.chars {
    is_letter_or_digit = unicode.is_letter(character) or unicode.is_digit(character)
    if is_letter_or_digit and not unicode.is_default_ignorable(character) { return true }
  }

  false
}

expect is_written("Third time") and is_written("再犯") and is_written("3")
expect not is_written(each("", " \n\t", "...", "\u{a0}\u{200b}", "\u{200e}\u{ad}", "\u{3164}"))

// Name and Title each test `is_written` twice, to have two messages. The first test lets an empty
// field by, so that only text with no letter or digit is told that. The second is the whole rule,
// and tells an empty or overlong field its limit.
pub type Name = Text
  where it.is_empty() or is_written(it), "A name needs a letter or a digit.",
    is_written(it) and it.char_count() <= 60, "Enter a name of up to 60 characters."

pub type Hint = Text where it.char_count() <= 300, "Keep this to 300 characters."

pub type Title = Text
  where it.is_empty() or is_written(it), "A title needs a letter or a digit.",
    is_written(it) and it.char_count() <= 120, "Sum up the report in up to 120 characters."

pub type Details = Text where it.char_count() <= 5_000, "Keep the details to 5,000 characters."

// A reason for a decision, or a note on a case.
pub type Statement = Text
  where is_written(it) and it.char_count() <= 2_000,
    "Write this in words, in up to 2,000 characters."
