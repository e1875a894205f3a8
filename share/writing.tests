// The store's rules for names rest on `name_key`, `person_key`, `is_legible` and `mixes_alphabets`,
// so these try every character. src/names.tests has more.

fn every_character() -> List<Char> {
  var characters = List<Char>()
  for code in 0..0x110000 { characters.push(Char.of(code) else continue) }
  characters
}

fn leaves_no_mark(character: Char) -> Bool {
  unicode.category(character) is :control | :space_separator | :line_separator
      | :paragraph_separator
    or unicode.is_default_ignorable(character)
    or character == '\u{2800}'
}

test "a character that leaves no mark neither makes a name, nor sets one apart" {
  for character in every_character().filter(it => leaves_no_mark(it)) {
    expect not is_legible("{character}")
    padded: Text = "{character}A{character}nn{character}"
    expect name_key(padded) == name_key("Ann") and person_key(padded) == person_key("Ann")
  }
}

test "a letter in another width or typeface doesn't set a name apart" {
  set_time_limit(1m)
  for character in every_character().filter(it => unicode.is_letter(it)) {
    styled: Text = "{character}"
    plain = unicode.nfkc(styled)
    if plain == styled { continue }
    expect name_key(styled) == name_key(plain) and person_key(styled) == person_key(plain)
  }
}

test "real names are legible and distinct, in any script" {
  names = ["Ann", "Anna", "Änn", "J. R.", "سارا\u{200c}نژاد", "שרה", "美咲", "Fox 🦊"]
  expect names.all(name => is_legible(name))
  expect Set.of(names.map(name => name_key(name))).size == names.size
  expect Set.of(names.map(name => person_key(name))).size == names.size
}

// Which of a Latin, a Greek and a Cyrillic name this can't be added to.
fn clashes(text: Str) -> List<Bool> {
  ["Ann", "Νίκος", "Анна"].map(name => mixes_alphabets("{name} {text}"))
}

test "each letter of the three alphabets goes with just its own, and any other letter with all" {
  set_time_limit(2m)
  for character in every_character().filter(it => unicode.is_letter(it)) {
    // These are the scripts that other typefaces have.
    script = unicode.script(character)
    if script is :common | :inherited { continue }
    expect clashes("{character}") == match script {
      :latin => [false, true, true]
      :greek => [true, false, true]
      :cyrillic => [true, true, false]
      else => [false, false, false]
    }
  }
}

test "a letter is in the same alphabet in every typeface" {
  set_time_limit(2m)
  for character in every_character() {
    styled: Text = "{character}"
    plain = unicode.nfkc(styled)
    if plain != styled and plain.char_count() == 1 and unicode.script(character) is :common {
      expect clashes(styled) == clashes(plain)
    }
  }

  expect clashes(each("𝖠", "Ａ", "Ⓐ", "Ⅽ", "ﬁ", "\u{1ccd6}")) == [false, true, true]
  expect clashes(each("𝚨", "µ")) == [true, false, true]
}

test "digits, accents and signs are in no alphabet, and don't hide a change of alphabet" {
  between = each("2", "\u{301}", "\u{483}", "-.'ʼ", "№", "™", "🦊", "\u{200b}", "山")
  expect clashes(between) == [false, false, false]
  expect mixes_alphabets("\u{410}{between}nn")
}
