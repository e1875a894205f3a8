// The direction in which text is drawn.

// Whether its job is to set the direction of text. These are Unicode's Bidi_Control characters.
pub fn is_direction_control(character: Char) -> Bool {
  character is '\u{61c}' | '\u{200e}' | '\u{200f}' | '\u{202a}'..='\u{202e}' | '\u{2066}'..='\u{2069}'
}

// Whether it's in one of the blocks that Unicode keeps for right-to-left scripts.
pub fn is_right_to_left(character: Char) -> Bool {
  character is '\u{590}'..='\u{8ff}' | '\u{fb1d}'..='\u{fdff}' | '\u{fe70}'..='\u{fefe}'
    or character is '\u{10800}'..='\u{10fff}' | '\u{1e800}'..='\u{1efff}'
}
