// The kinds of text that people type. A form shows the message that follows each `where`.
import unicode

// Spaces, punctuation and invisible characters alone don't count as writing.
pub fn is_written(text: Str) -> Bool {
  for character in text.chars {
    is_letter_or_digit = unicode.is_letter(character) or unicode.is_digit(character)
    if is_letter_or_digit and not unicode.is_default_ignorable(character) { return true }
  }

  false
}

expect is_written("Third time") and is_written("再犯") and is_written("3")
expect not is_written(each("", " \n\t", "...", "\u{a0}\u{200b}", "\u{200e}\u{ad}", "\u{3164}"))

// Names that differ only in case, spacing, typeface or invisible characters have the same key.
pub fn name_key(name: Str) -> Text {
  var visible = ""
  for character in unicode.nfkd(name).chars {
    if not is_invisible(character) { visible.push_char(character) }
  }

  unicode.name_key(visible)
}

const blank_braille: Char = '\u{2800}'

fn is_invisible(character: Char) -> Bool {
  character.is_space()
    or character == blank_braille
    or unicode.is_default_ignorable(character)
    or unicode.category(character) is :control
}

expect name_key(each("Ann Lee", " ANN  lee", "A\u{200b}nn Lee")) == name_key("ann lee")

// Whether a reader sees something of this name, and in the order that its key has it.
pub fn is_legible(name: Str) -> Bool {
  for character in name.chars {
    changes_direction = character is '\u{202a}'..='\u{202e}' | '\u{2066}'..='\u{2069}'
    if changes_direction { return false }
  }

  not name_key(name).is_empty()
}

// Whether this has letters from more than one of the three alphabets that look most alike. A letter
// in another typeface has no script of its own, so its plain form is looked at too.
pub fn mixes_alphabets(name: Str) -> Bool {
  var alphabets = Set<Int>()
  for character in name.chars {
    plain = unicode.nfkd("{character}")

    // as № is

    // A sign such as № or ™ is spelled with letters, but isn't one.
    if unicode.is_punctuation_or_symbol(character) and plain.char_count() > 1 { continue }

    forms: Text = "{character}{plain}"
    for form in forms.chars {
      script = unicode.script(form)
      if unicode.is_letter(form) and script is :latin | :greek | :cyrillic {
        alphabets.add(Int(script))
      }
    }
  }

  alphabets.size > 1
}

pub type Name = Text
  where is_written(it) and it.char_count() <= 60, "Enter a name of up to 60 characters."

pub type Hint = Text where it.char_count() <= 300, "Keep this to 300 characters."

pub type Title = Text
  where is_written(it) and it.char_count() <= 120, "Sum up the report in up to 120 characters."

pub type Details = Text where it.char_count() <= 5_000, "Keep the details to 5,000 characters."

// A reason for a decision, or a note on a case.
pub type Statement = Text
  where is_written(it) and it.char_count() <= 2_000,
    "Write this in words, in up to 2,000 characters."
