// One character of each kind that Unicode's rules for direction treat differently.
const kinds: List<Char> = [
  'a', '1', ' ', 'א', '\u{200f}', '\u{202c}', '\u{202e}', '\u{2066}', '\u{2067}', '\u{2068}',
  '\u{2069}', '\n', '\u{2029}',
]

type Kind = Int where 0 <= it < 13

fn without_isolates(text: Str) -> Text { text.replace("\u{2066}", "").replace("\u{2069}", "") }

test "nothing that has a direction is left outside an isolate, and none is left open" (
  typed: List<Kind>,
) {
  text = typed.map(it => "{kinds[it]}").join("")
  expect without_isolates(isolated(text)) == without_isolates(text)

  var depth = 0
  for character in isolated(text).chars {
    match character {
      '\u{2066}'..='\u{2068}' => depth += 1
      '\u{2069}' => depth -= 1
      '\n' | '\u{2029}' => expect depth == 0
      else => expect depth > 0 or character is 'a' | '1' | ' '
    }

    expect depth >= 0
  }

  expect depth == 0
}

expect isolated("Zoë 山田 🤬") == "Zoë 山田 🤬"
