// The refusals of a ruling that the page acts on, besides showing their words. Each travels as its
// error's code. A page that's open across a deploy still reads those, so they can't be respelled.

pub type Stop =
  | new_edition
  | precedent(case_number: Int)  // which calls for a reason, or for checking the one she gave
  | exception(case_number: Int)  // which does the same
  | cannot_repeat

pub fn Stop.code(self) -> Text {
  match self {
    :new_edition => "guide_changed"
    :precedent(number) => "harsher_than_{number}"
    :exception(number) => "harsher_than_exception_{number}"
    :cannot_repeat => "cannot_repeat"
  }
}

// Gives none for any other error's code. The number is cut off first, and the rest compared whole,
// since an exception's code begins just as a precedent's does.
pub fn Stop.from_code(code: Str?) -> Stop? {
  text = try code
  match (text, text.cut_last('_')) {
    ("guide_changed", _) => :new_edition
    ("cannot_repeat", _) => :cannot_repeat
    (_, ("harsher_than", some(number))) => :precedent(try number.to_int())
    (_, ("harsher_than_exception", some(number))) => :exception(try number.to_int())
    else => none
  }
}
