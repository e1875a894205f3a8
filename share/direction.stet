// The direction in which text is drawn. The page is left to right, but what people type may not be.

// Whether its job is to set the direction of text. These are Unicode's Bidi_Control characters.
pub fn is_direction_control(character: Char) -> Bool {
  character is '\u{61c}' | '\u{200e}' | '\u{200f}' | '\u{202a}'..='\u{202e}'
    | '\u{2066}'..='\u{2069}'
}

// Whether it's in one of the blocks that Unicode keeps for right-to-left scripts.
pub fn is_right_to_left(character: Char) -> Bool {
  character is '\u{590}'..='\u{8ff}' | '\u{fb1d}'..='\u{fdff}' | '\u{fe70}'..='\u{fefe}'
    or character is '\u{10800}'..='\u{10fff}' | '\u{1e800}'..='\u{1efff}'
}

const start_isolate: Char = '\u{2066}'
const end_isolate: Char = '\u{2069}'

// What someone has typed, to put among other words. It's drawn as it would be by itself, and can't
// reorder them. A <bdi> wouldn't do, since a message has no markup, and text can get out of one.
pub fn isolated(typed: Str) -> Text {
  if not typed.chars.any(it => is_right_to_left(it) or is_direction_control(it)) { return typed }

  var text: Text = "{start_isolate}", open = 1
  for character in typed.chars {
    // The end of a paragraph ends every isolate.
    if character is '\n' | '\r' | '\u{1c}'..='\u{1e}' | '\u{85}' | '\u{2029}' {
      text.add("{"{end_isolate}".repeat(open)}{character}{start_isolate}")
      open = 1
    } else if character != end_isolate or open > 1 {
      if character is '\u{2066}'..='\u{2068}' { open += 1 }
      if character == end_isolate { open -= 1 }
      text.push_char(character)
    }
  }

  text + "{end_isolate}".repeat(open)
}
