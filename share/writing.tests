// The store's rules for names rest on `name_key` and `is_legible`, so these try every character.

fn every_character() -> List<Char> {
  var characters = List<Char>()
  for code in 0..0x110000 { characters.push(Char.of(code) else continue) }
  characters
}

fn leaves_no_mark(character: Char) -> Bool {
  unicode.category(character) is :control | :space_separator | :line_separator
      | :paragraph_separator
    or unicode.is_default_ignorable(character)
    or character == '\u{2800}'
}

test "a character that leaves no mark neither makes a name, nor sets one apart" {
  for character in every_character().filter(it => leaves_no_mark(it)) {
    expect not is_legible("{character}")
    expect name_key("{character}A{character}nn{character}") == name_key("Ann")
  }
}

test "a letter in another width or typeface doesn't set a name apart" {
  set_time_limit(1m)
  for character in every_character().filter(it => unicode.is_letter(it)) {
    styled: Text = "{character}"
    plain = unicode.nfkc(styled)
    if plain != styled { expect name_key(styled) == name_key(plain) }
  }
}

test "real names are legible and distinct, in any script" {
  names = ["Ann", "Anna", "Änn", "J. R.", "سارا\u{200c}نژاد", "שרה\u{200f}", "美咲", "🦊"]
  expect names.all(name => is_legible(name))
  expect Set.of(names.map(name => name_key(name))).size == names.size
}
