// What makes a person's name legible, and what tells it from a colleague's. The guide's names have
// a looser rule, in share/guide.stet.
import unicode
import ../share/characters { is_undrawn }
import ../share/direction { is_direction_control, is_right_to_left }

// A person's name as just its letters, with their accents, and its digits, in one case and
// typeface.
pub fn person_key(name: Str) -> Text {
  var kept = "", letter: Char? = none  // that an accent would be drawn on
  for character in name.chars {
    plain = if is_sign(character) { Text(" ") } else { unicode.nfkd("{character}") }
    for part in plain.chars {
      if is_undrawn(part) { continue }

      if unicode.mark_category(part) is not none {
        if letter is some(base) and is_accent_on(base, part) { kept.push_char(part) }
      } else {
        letter = if unicode.is_letter(part) { part } else { none }
        is_number = unicode.category(part) is :decimal_number | :letter_number | :other_number
        if letter is not none or is_number { kept.push_char(part) }
      }
    }
  }

  unicode.name_key(kept)
}

// A sign such as № or ™ is spelled with letters, but isn't one.
fn is_sign(character: Char) -> Bool {
  unicode.is_punctuation_or_symbol(character) and unicode.nfkd("{character}").char_count() > 1
}

// Another script's mark may not be drawn at all, and a dot above an i takes the place of its own.
fn is_accent_on(letter: Char, mark: Char) -> Bool {
  if mark == '\u{307}' and letter is 'i' | 'j' | '\u{456}' | '\u{458}' { return false }
  script = unicode.script(mark)
  unicode.category(mark) is not :enclosing_mark
    and (script is :inherited or script == unicode.script(letter))
}

// Whether something that can't be seen may change the order in which this name is drawn. Beside
// right-to-left writing most undrawn characters can, but not those that are ignored, as joiners
// are.
pub fn sets_direction(name: Str) -> Bool {
  has_right_to_left = name.chars.any(it => is_right_to_left(it))
  name.chars.any(it => {
    is_ignored = unicode.is_default_ignorable(it) and not unicode.is_letter(it)
    is_direction_control(it) or (has_right_to_left and is_undrawn(it) and not is_ignored)
  })
}

// Whether a reader sees a letter or a digit in a person's name, and in the order that its key has.
pub fn is_legible(name: Str) -> Bool {
  not sets_direction(name) and not person_key(name).is_empty()
}

// Whether this has letters from more than one of the three alphabets that look most alike. A letter
// in another typeface has no script of its own, so its plain form is looked at too.
pub fn mixes_alphabets(name: Str) -> Bool {
  var alphabets = Set<Int>()
  for character in name.chars {
    if is_sign(character) { continue }

    forms: Text = "{character}{unicode.nfkd("{character}")}"
    for form in forms.chars {
      script = unicode.script(form)
      if unicode.is_letter(form) and script is :latin | :greek | :cyrillic {
        alphabets.add(Int(script))
      }
    }
  }

  alphabets.size > 1
}
