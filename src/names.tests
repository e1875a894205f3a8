// What a person may be called, tried with every character. These go by what a character is, and
// not by a list of the ones that can't be seen.
import unicode
import ../share/writing
import ./account { set_name }
import ./state { State, UserName }

// Whether Bo can take this name, on a team with these colleagues.
fn is_free(name: Str, colleagues: [Str] = ["Ann"]) -> Bool {
  var db = State {}
  for at, other in colleagues { db.names.put("{at}", UserName.of(other) else never) }
  set_name(edit db, "bo", UserName.of(name) else return false) catch _ { return false }
  true
}

// Of the characters that Unicode gives no meaning, this has just the first of each run.
fn characters() -> List<Char> {
  var found = List<Char>(), was_meaningless = false
  for code in 0..0x110000 {
    character = Char.of(code) else continue
    is_meaningless = unicode.category(character) is :unassigned | :private_use
    if not (is_meaningless and was_meaningless) { found.push(character) }
    was_meaningless = is_meaningless
  }

  found
}

// L for a letter, N for a number, M for a mark such as an accent, and so on.
fn class_of(character: Char) -> u8 { unicode.category(character).label[0] }

// Unicode calls a few letters in other typefaces symbols, such as Ⓐ.
fn is_styled_letter(character: Char) -> Bool {
  plain = unicode.nfkc("{character}")
  plain.char_count() == 1 and plain != "{character}" and writing.is_written(plain)
}

// Letters and marks that are defined to be blank.
const blanks = "\u{115f}\u{1160}\u{3164}\u{ffa0}\u{13441}\u{13442}\u{16fe4}\u{34f}\u{fe0f}\u{2d7f}"

test "only a letter or a digit that shows makes a name, or sets it apart from a colleague's" {
  set_time_limit(2m)
  for it in characters() {
    is_writing = class_of(it) is 'L' | 'N' | 'M' or is_styled_letter(it)
    if is_writing and not blanks.contains("{it}") { continue }
    for name in ["{it}", "{it}Ann", "A{it}nn", "Ann{it}"] { expect not is_free(name) }
    expect not is_free("Ann", ["A{it}nn"])
  }
}

test "an accent sets a name apart just when it's seen on a letter" {
  set_time_limit(2m)
  for it in characters().filter(it => class_of(it) == 'M') {
    for name in ["{it}", "{it}Ann", "Ann {it}", "Ann.{it}"] { expect not is_free(name) }
    expect not is_free("Mod 1{it}2", ["Mod 12"])
  }

  expect is_free(each("Ánn", "Añn", "A\u{308}nn", "Ąnn"))
  expect is_free("किरण", ["करण"]) and is_free("ｶﾞｲ", ["カイ"]) and is_free("İpek", ["Ipek"])
  expect not is_free(each("ánn", "A\u{301}nn", "A\u{200d}\u{301}nn", "A\u{fffc}\u{301}nn"), ["Ánn"])

  // This dot takes the place of the i's own.
  expect not is_free("Admi\u{307}n", ["Admin"])
}

test "any letter or digit that shows is a name, in any script" {
  set_time_limit(2m)
  for it in characters().filter(it => unicode.is_letter(it) or unicode.is_digit(it)) {
    // A few of Unicode's letters are just an accent by itself.
    is_bare_accent = unicode.nfkd("{it}").chars.any(part => class_of(part) == 'M')
      and not writing.is_written(unicode.nfkd("{it}"))
    expect is_free("{it}") == not (is_bare_accent or blanks.contains("{it}"))
  }
}

test "a name can't have a character that sets the direction of text" {
  controls = "\u{61c}\u{200e}\u{200f}\u{202a}\u{202b}\u{202c}\u{202d}\u{202e}\u{2066}\u{2067}\u{2068}\u{2069}"
  for it in controls.chars {
    for name in ["Bo{it}", "{it}Bo", "שרה{it}"] { expect not is_free(name) }
  }

  // Beside right-to-left writing these do the same. The first is drawn just as "עדי 12" is.
  expect not is_free(each("עדי 2\u{fffc}1", "Mod ٢\u{fff9}١", "עדי\u{2800}כהן", "עדי\u{2029}כהן"))
  expect is_free(each("Bo\u{fffc}", "عدي ١٢", "سارا\u{200c}نژاد", "עדי 👩\u{200d}💻"))
}
