// What a person may be called. The store's rules for names rest on the functions that these check,
// so they try every character. They go by what a character is, and not by a list of those that
// can't be seen.
import calls { Edit }
import test_tabs
import server/scenarios { TestClient, checkpoint, consistently }
import ../share/characters { every_character, leaves_no_mark }
import ../share/writing
import ./account { set_name }
import ./helpers/accounts { joined, signed_in }
import ./helpers/requests { admin_with_guide, revise }
import ./main { play }
import ./people
import ./state { State, UserName }

// Whether Bo can take this name, on a team with these colleagues.
fn is_free(name: Str, colleagues: [Str] = ["Ann"]) -> Bool {
  var db = State {}
  for at, other in colleagues { db.names.put("{at}", UserName.of(other) else never) }
  set_name(edit db, "bo", UserName.of(name) else return false) catch _ { return false }
  true
}

// Of the characters that Unicode gives no meaning, this has just the first of each run.
fn sampled_characters() -> List<Char> {
  var found = List<Char>(), was_meaningless = false
  for character in every_character() {
    is_meaningless = unicode.category(character) is :unassigned | :private_use
    if not (is_meaningless and was_meaningless) { found.push(character) }
    was_meaningless = is_meaningless
  }

  found
}

// L for a letter, N for a number, M for a mark such as an accent, and so on.
fn class_of(character: Char) -> u8 { unicode.category(character).label[0] }

// Unicode calls a few letters in other typefaces symbols, such as Ⓐ.
fn is_styled_letter(character: Char) -> Bool {
  plain = unicode.nfkc("{character}")
  plain.char_count() == 1 and plain != "{character}" and writing.is_written(plain)
}

// Letters and marks that are defined to be blank.
const blanks = "\u{115f}\u{1160}\u{3164}\u{ffa0}\u{13441}\u{13442}\u{16fe4}\u{34f}\u{fe0f}\u{2d7f}"

test "only a letter or a digit that shows makes a name, or sets it apart from a colleague's" {
  set_time_limit(2m)
  for it in sampled_characters() {
    is_writing = class_of(it) is 'L' | 'N' | 'M' or is_styled_letter(it)
    if is_writing and not blanks.contains("{it}") { continue }
    for name in ["{it}", "{it}Ann", "A{it}nn", "Ann{it}"] { expect not is_free(name) }
    expect not is_free("Ann", ["A{it}nn"])
  }
}

test "an accent sets a name apart just when it's seen on a letter" {
  set_time_limit(2m)
  for it in sampled_characters().filter(it => class_of(it) == 'M') {
    for name in ["{it}", "{it}Ann", "Ann {it}", "Ann.{it}"] { expect not is_free(name) }
    expect not is_free("Mod 1{it}2", ["Mod 12"])
  }

  expect is_free(each("Ánn", "Añn", "A\u{308}nn", "Ąnn"))
  expect is_free("किरण", ["करण"]) and is_free("ｶﾞｲ", ["カイ"]) and is_free("İpek", ["Ipek"])
  expect not is_free(each("ánn", "A\u{301}nn", "A\u{200d}\u{301}nn", "A\u{fffc}\u{301}nn"), ["Ánn"])

  // This dot takes the place of the i's own.
  expect not is_free("Admi\u{307}n", ["Admin"])
}

test "any letter or digit that shows is a name, in any script" {
  set_time_limit(2m)
  for it in sampled_characters().filter(it => unicode.is_letter(it) or unicode.is_digit(it)) {
    // A few of Unicode's letters are just an accent by itself.
    is_bare_accent = unicode.nfkd("{it}").chars.any(part => class_of(part) == 'M')
      and not writing.is_written(unicode.nfkd("{it}"))
    expect is_free("{it}") == not (is_bare_accent or blanks.contains("{it}"))
  }
}

test "a name can't have a character that sets the direction of text" {
  controls = "\u{61c}\u{200e}\u{200f}\u{202a}\u{202b}\u{202c}\u{202d}\u{202e}\u{2066}\u{2067}\u{2068}\u{2069}"
  for it in controls.chars {
    for name in ["Bo{it}", "{it}Bo", "שרה{it}"] { expect not is_free(name) }
  }

  // Beside right-to-left writing these do the same. The first is drawn just as "עדי 12" is.
  expect not is_free(each("עדי 2\u{fffc}1", "Mod ٢\u{fff9}١", "עדי\u{2800}כהן", "עדי\u{2029}כהן"))
  expect is_free(each("Bo\u{fffc}", "عدي ١٢", "سارا\u{200c}نژاد", "עדי 👩\u{200d}💻"))
}

test "a character that leaves no mark neither makes a name, nor sets one apart" {
  for character in every_character().filter(it => leaves_no_mark(it)) {
    expect not is_legible("{character}")
    padded: Text = "{character}A{character}nn{character}"
    expect person_key(padded) == person_key("Ann")
  }
}

test "a letter in another width or typeface doesn't set a name apart" {
  set_time_limit(1m)
  for character in every_character().filter(it => unicode.is_letter(it)) {
    styled: Text = "{character}"
    plain = unicode.nfkc(styled)
    if plain == styled { continue }
    expect person_key(styled) == person_key(plain)
  }
}

test "real names are legible and distinct, in any script" {
  names = ["Ann", "Anna", "Änn", "J. R.", "سارا\u{200c}نژاد", "שרה", "美咲", "Fox 🦊"]
  expect names.all(name => is_legible(name))
  expect Set.of(names.map(name => person_key(name))).size == names.size
}

// ## Alphabets

// Which of a Latin, a Greek and a Cyrillic name this can't be added to.
fn clashes(text: Str) -> List<Bool> {
  ["Ann", "Νίκος", "Анна"].map(name => mixes_alphabets("{name} {text}"))
}

test "each letter of the three alphabets goes with just its own, and any other letter with all" {
  set_time_limit(2m)
  for character in every_character().filter(it => unicode.is_letter(it)) {
    // These are the scripts that other typefaces have.
    script = unicode.script(character)
    if script is :common | :inherited { continue }
    expect clashes("{character}") == match script {
      :latin => [false, true, true]
      :greek => [true, false, true]
      :cyrillic => [true, true, false]
      else => [false, false, false]
    }
  }
}

test "a letter is in the same alphabet in every typeface" {
  set_time_limit(2m)
  for character in every_character() {
    styled: Text = "{character}"
    plain = unicode.nfkc(styled)
    if plain != styled and plain.char_count() == 1 and unicode.script(character) is :common {
      expect clashes(styled) == clashes(plain)
    }
  }

  expect clashes(each("𝖠", "Ａ", "Ⓐ", "Ⅽ", "ﬁ", "\u{1ccd6}")) == [false, true, true]
  expect clashes(each("𝚨", "µ")) == [true, false, true]
}

test "digits, accents and signs are in no alphabet, and don't hide a change of alphabet" {
  between = each("2", "\u{301}", "\u{483}", "-.'ʼ", "№", "™", "🦊", "\u{200b}", "山")
  expect clashes(between) == [false, false, false]
  expect mixes_alphabets("\u{410}{between}nn")
}

// ## At a renaming or an invitation

test "nobody takes a colleague's name, or is invited under it" with scenarios {
  play(() => {
    (admin, _, bo) = (signed_in("admin"), joined("ann"), joined("bo"))
    expect bo.send(Server.account.rename(Edit.of("bo", each("ann", "ANN ", "a\u{200b}nn")))) fails e
      and e.message == "Someone on the team already has that name."
    expect admin.send(Server.people.invite("Ann", "another@example.com", :moderator)) fails e
      and e.message == "Someone on the team already has that name."
    expect bo.send(Server.account.rename(Edit.of("bo", "Bo"))) == "Bo"
  })
}

test "nobody takes a name that's drawn as a colleague's, or as nothing" with scenarios {
  play(() => {
    (admin, _, bo) = (signed_in("admin"), joined("Ann"), joined("Bo"))

    // The first is "nnA", written from right to left.
    name: UserName =
      each("\u{202e}nnA\u{202c}", "Ann\u{2800}", "Ann\u{1}", "𝖠𝗇𝗇", "\u{200e}", "\u{3164}")
    expect bo.send(Server.account.rename(Edit.of("Bo", name))) fails e and e.kind is :invalid
    expect admin.send(Server.people.invite(name, "another@example.com", :moderator)) fails e
      and e.kind is :invalid
  })
}

test "nobody takes a name that mixes alphabets, or is invited under it" with scenarios, test_tabs {
  play(() => {
    (admin, _, bo) = (signed_in("admin"), joined("Ann"), joined("Bo"))
    name: UserName = each("\u{410}nn", "\u{391}nn", "Анна Lee")
    why = "A name can have letters from only one of the Latin, Greek and Cyrillic alphabets."
    tab = bo.open_tab("/account")
    tab.type("Your name", name)
    tab.click("Change name")
    expect bo.send(Server.account.me()).name == "Bo" and tab.is_visible(why)
    expect admin.send(Server.people.invite(name, "another@example.com", :moderator)) fails e
      and e.message == why
    expect admin.send(Server.people.list()).size == 3
  })
}

test "a name may be in any one alphabet, with other scripts, and the guide's names may mix them"
    with scenarios {
  play(() => {
    (admin, bo) = (admin_with_guide(), joined("Bo"))
    name: UserName = each("Анна", "Zoë 2", "Νίκος", "山田 Taro")
    expect bo.send(Server.account.rename(Edit.of("Bo", name))) == name
    _ = bo.send(Server.account.rename(Edit.of(name, "Bo")))
    expect admin.send(Server.people.invite(name, "another@example.com", :moderator)) succeeds
    expect revise(admin, it => { it.factors[0].name = "Harm (вред)" }) succeeds
  })
}

// Ann and Bo are on the team, and so is Di, who is called "Mod 12".
fn admin_and_bo() -> (TestClient, TestClient) {
  (admin, _, bo, di) = (signed_in("admin"), joined("Ann"), joined("Bo"), joined("Di"))
  _ = di.send(Server.account.rename(Edit.of("Di", "Mod 12")))
  (admin, bo)
}

test "a name that's blank, sets the direction of text or is a colleague's is refused for that"
    with scenarios {
  play(() => {
    ((admin, bo), since) = (admin_and_bo(), checkpoint())
    refused: List<(List<UserName>, Text)> = [
      (
        ["Ann\u{fffc}", "Ann\u{fff9}", "Ann\u{1d159}", "Ann."],
        "Someone on the team already has that name.",
      ),
      (["\u{fffc}", "\u{fffb}", "🤬"], "A name needs a letter or a digit."),
      (
        ["Mod \u{200f}2\u{200f}1", "Mod \u{61c}2\u{61c}1"],
        "That name has hidden characters in it. Type it afresh.",
      ),
    ]

    for (names, why) in refused {
      for name in names {
        expect bo.send(Server.account.rename(Edit.of("Bo", name))) fails e and e.message == why
        expect admin.send(Server.people.invite(name, "another@example.com", :moderator)) fails e
          and e.message == why
      }
    }

    expect bo.send(Server.account.me()).name == "Bo"
    expect consistently(20s, () => since.outgoing_calls("MAIL").is_empty())
  })
}

test "a name may differ by a digit or an accent, and have signs in it, and so may the guide's"
    with scenarios {
  play(() => {
    (admin, bo) = admin_and_bo()
    names: List<UserName> = [
      "Bo",
      "Mod 21",
      "Ann 2",
      "Ánn",
      "O’Brien",
      "עדי 12",
      "山田 Taro",
      "Bo 👩\u{200d}💻",
    ]
    for at in 1..names.size {
      expect bo.send(Server.account.rename(Edit.of(names[at - 1], names[at]))) == names[at]
    }

    // A sign alone is still enough to tell two of the guide's names apart.
    _ = admin_with_guide()
    expect revise(admin, it => { it.ladder[1].name = "Warning+" }) succeeds
  })
}

test "a name may look like a colleague's, if its letters or their order differ" with scenarios {
  play(() => {
    (ann, bo) = (joined("Ann"), joined("Bo"))
    _ = ann.send(Server.account.rename(Edit.of("Ann", "עדי 12")))
    expect bo.send(Server.account.rename(Edit.of("Bo", "Adrnin"))) == "Adrnin"
    expect bo.send(Server.account.rename(Edit.of("Adrnin", "12 עדי"))) == "12 עדי"
    expect bo.send(Server.account.rename(Edit.of("12 עדי", each("עדי12", "Admin.")))) fails e
      and e.message == "Someone on the team already has that name."
  })
}
