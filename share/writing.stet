// The kinds of text that people type. A form shows the message that follows each `where`.
import unicode
import ./direction { is_direction_control, is_right_to_left }

// Spaces, punctuation and invisible characters alone don't count as writing.
pub fn is_written(text: Str) -> Bool {
  for character in text.chars {
    is_letter_or_digit = unicode.is_letter(character) or unicode.is_digit(character)
    if is_letter_or_digit and not unicode.is_default_ignorable(character) { return true }
  }

  false
}

expect is_written("Third time") and is_written("再犯") and is_written("3")
expect not is_written(each("", " \n\t", "...", "\u{a0}\u{200b}", "\u{200e}\u{ad}", "\u{3164}"))

// Names in the guide have the same key if they differ only in case, spacing, typeface or invisible
// characters.
pub fn name_key(name: Str) -> Text {
  var visible = ""
  for character in unicode.nfkd(name).chars {
    if not is_invisible(character) { visible.push_char(character) }
  }

  unicode.name_key(visible)
}

const blank_braille: Char = '\u{2800}'

fn is_invisible(character: Char) -> Bool {
  character.is_space()
    or character == blank_braille
    or unicode.is_default_ignorable(character)
    or unicode.category(character) is :control
}

expect name_key(each("Ann Lee", " ANN  lee", "A\u{200b}nn Lee")) == name_key("ann lee")

// A person's name as just its letters, with their accents, and its digits, in one case and
// typeface.
pub fn person_key(name: Str) -> Text {
  var kept = "", letter: Char? = none  // that an accent would be drawn on
  for character in name.chars {
    plain = if is_sign(character) { Text(" ") } else { unicode.nfkd("{character}") }
    for part in plain.chars {
      if is_undrawn(part) { continue }

      if unicode.mark_category(part) is not none {
        if letter is some(base) and is_accent_on(base, part) { kept.push_char(part) }
      } else {
        letter = if unicode.is_letter(part) { part } else { none }
        is_number = unicode.category(part) is :decimal_number | :letter_number | :other_number
        if letter is not none or is_number { kept.push_char(part) }
      }
    }
  }

  unicode.name_key(kept)
}

// A sign such as № or ™ is spelled with letters, but isn't one.
fn is_sign(character: Char) -> Bool {
  unicode.is_punctuation_or_symbol(character) and unicode.nfkd("{character}").char_count() > 1
}

// Whether it draws nothing, and isn't a space. Unicode files some that do as symbols or letters.
fn is_undrawn(character: Char) -> Bool {
  unicode.is_default_ignorable(character)
    or unicode.category(character) is :control | :format | :line_separator | :paragraph_separator
    or character == blank_braille
    or character is '\u{fffc}' | '\u{13441}' | '\u{13442}' | '\u{16fe4}' | '\u{1d159}'
}

// Another script's mark may not be drawn at all, and a dot above an i takes the place of its own.
fn is_accent_on(letter: Char, mark: Char) -> Bool {
  if mark == '\u{307}' and letter is 'i' | 'j' | '\u{456}' | '\u{458}' { return false }
  script = unicode.script(mark)
  unicode.category(mark) is not :enclosing_mark
    and (script is :inherited or script == unicode.script(letter))
}

// Whether something that can't be seen may change the order in which this name is drawn. Beside
// right-to-left writing most undrawn characters can, but not those that are ignored, as joiners
// are.
pub fn sets_direction(name: Str) -> Bool {
  has_right_to_left = name.chars.any(it => is_right_to_left(it))
  name.chars.any(it => {
    is_ignored = unicode.is_default_ignorable(it) and not unicode.is_letter(it)
    is_direction_control(it) or (has_right_to_left and is_undrawn(it) and not is_ignored)
  })
}

// Whether a reader sees a letter or a digit in a person's name, and in the order that its key has.
pub fn is_legible(name: Str) -> Bool {
  not sets_direction(name) and not person_key(name).is_empty()
}

// Whether this has letters from more than one of the three alphabets that look most alike. A letter
// in another typeface has no script of its own, so its plain form is looked at too.
pub fn mixes_alphabets(name: Str) -> Bool {
  var alphabets = Set<Int>()
  for character in name.chars {
    if is_sign(character) { continue }

    forms: Text = "{character}{unicode.nfkd("{character}")}"
    for form in forms.chars {
      script = unicode.script(form)
      if unicode.is_letter(form) and script is :latin | :greek | :cyrillic {
        alphabets.add(Int(script))
      }
    }
  }

  alphabets.size > 1
}

pub type Name = Text
  where it.is_empty() or is_written(it), "A name needs a letter or a digit.",
    is_written(it) and it.char_count() <= 60, "Enter a name of up to 60 characters."

pub type Hint = Text where it.char_count() <= 300, "Keep this to 300 characters."

pub type Title = Text
  where it.is_empty() or is_written(it), "A title needs a letter or a digit.",
    is_written(it) and it.char_count() <= 120, "Sum up the report in up to 120 characters."

pub type Details = Text where it.char_count() <= 5_000, "Keep the details to 5,000 characters."

// A reason for a decision, or a note on a case.
pub type Statement = Text
  where is_written(it) and it.char_count() <= 2_000,
    "Write this in words, in up to 2,000 characters."
