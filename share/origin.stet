// Where a ruling comes from: "New ruling", "Rule on it again" or "Same again".
pub type Origin = new | replacement(overturned_case: Int) | repeat

pub fn Origin.new_or_replacing(overturned_case: Int?) -> Origin {
  if overturned_case is some(number) { :replacement(number) } else { :new }
}

pub fn Origin.replaces(self) -> Int? {
  if self is :replacement(number) { number } else { none }
}
