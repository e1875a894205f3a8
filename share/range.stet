// The responses that would be consistent with earlier cases.

// One end of a range: a place on the ladder, and the number of the case that put it there.
pub data Bound { rung: Int, case_number: Int }

// The floor is the harshest response for a case that was no worse, and the ceiling is the mildest
// for one that was at least as bad. Each is none if there's no such case.
pub data Range { floor: Bound? = none, ceiling: Bound? = none }

// How a response compares with earlier cases.
pub type Fit = unprecedented | consistent | milder | harsher

// If earlier cases disagree, a response can be past both ends. It's then harsher, since that's the
// one that needs a reason.
pub fn Range.fit(self, rung: Int) -> Fit {
  spec is_above = @ceiling is some(top) and rung > top.rung
  spec is_below = @floor is some(bottom) and rung < bottom.rung
  claim (result is :harsher) == is_above
  claim (result is :milder) == (is_below and not is_above)
  claim (result is :unprecedented) == (@floor is none and @ceiling is none)

  if @ceiling is some(ceiling) and rung > ceiling.rung { return :harsher }
  if @floor is some(floor) and rung < floor.rung { return :milder }
  if @floor is none and @ceiling is none { :unprecedented } else { :consistent }
}

pub fn Range.rungs(self) -> (Int?, Int?) { (@floor?.rung, @ceiling?.rung) }

pub fn Fit.is_departure(self) -> Bool { self is :milder | :harsher }

// Whether earlier cases disagree, so that no response is consistent with them all.
pub fn Range.is_split(self) -> Bool {
  @floor is some(floor) and @ceiling is some(ceiling) and floor.rung > ceiling.rung
}
