// The responses that would be consistent with earlier cases.
import ./direction { isolated }
import ./guide { Guide }
import ./origin { Origin }

// One end of a range: a place on the ladder, and the number of the case that put it there.
pub data Bound { rung: Int, case_number: Int }

// The floor is the harshest response for a case that was no worse, and the ceiling is the mildest
// for one that was at least as bad. Each is none if there's no such case.
pub data Range { floor: Bound? = none, ceiling: Bound? = none }

// How a response compares with earlier cases.
pub type Fit = unprecedented | consistent | milder | harsher

// If earlier cases disagree, a response can be past both ends. It's then harsher, since that's the
// one that needs a reason.
pub fn Range.fit(self, rung: Int) -> Fit {
  spec is_above = @ceiling is some(top) and rung > top.rung
  spec is_below = @floor is some(bottom) and rung < bottom.rung
  claim (result is :harsher) == is_above
  claim (result is :milder) == (is_below and not is_above)
  claim (result is :unprecedented) == (@floor is none and @ceiling is none)

  if @ceiling is some(ceiling) and rung > ceiling.rung { return :harsher }
  if @floor is some(floor) and rung < floor.rung { return :milder }
  if @floor is none and @ceiling is none { :unprecedented } else { :consistent }
}

pub fn Range.rungs(self) -> (Int?, Int?) { (@floor?.rung, @ceiling?.rung) }

pub fn Fit.is_departure(self) -> Bool { self is :milder | :harsher }

// Whether earlier cases disagree, so that no response is consistent with them all.
pub fn Range.is_split(self) -> Bool {
  @floor is some(floor) and @ceiling is some(ceiling) and floor.rung > ceiling.rung
}

// The exceptions that can be compared with a report, which are no part of its range. `mildest` is
// the mildest response for one that was at least as bad.
pub data Exceptions { count: Int = 0, mildest: Bound? = none }

// A case that got less than a response would give, so that the response needs a reason.
pub data Objection { bound: Bound, is_exception: Bool }

// An exception is only named if no precedent calls for a reason.
pub fn Range.objection(self, exceptions: Exceptions, rung: Int) -> Objection? {
  if @ceiling is some(bound) and rung > bound.rung {
    return Objection { bound, is_exception: false }
  }

  bound = try exceptions.mildest
  if rung > bound.rung { Objection { bound, is_exception: true } } else { none }
}

// Its case, as the start of a sentence.
pub fn Objection.subject(self) -> Text {
  number = @bound.case_number
  if @is_exception { "Case {number}, an exception," } else { "Case {number}" }
}

pub fn Objection.grounds(self, guide: Guide) -> Text {
  "{@subject()} was at least as bad, and got “{isolated(guide.ladder[@bound.rung].name)}”."
}

// Why a ruling with no reason is refused. The form shows this in place of its own warning.
pub fn Objection.refusal(self, guide: Guide, fit: Fit, origin: Origin) -> Text {
  alternative = if guide.ladder[..@bound.rung + 1].all(response => response.is_retired) {
    ""
  } else if origin is :repeat {
    ", or give a milder response under “New ruling”"
  } else {
    ", or choose a milder response"
  }

  outlook = review_outlook(fit, origin)
  "{@grounds(guide)} Write why this one calls for more{alternative}. As it is, it {outlook}."
}

// Why a ruling that has a reason is stopped, if its moderator didn't know of this case.
pub fn Objection.news(self, guide: Guide) -> Text {
  milder = isolated(guide.ladder[@bound.rung].name)
  "{@subject()} was saved after you began this. It was at least as bad, and got “{milder}”. Check that your reason says why this one calls for more, and record it again."
}

// Tells a moderator whose ruling needs a reason whether it will go for review. This follows "it".
pub table review_outlook(fit: Fit, origin: Origin) -> Str {
  :harsher | _               => "will go for review"
  :milder  | _               => "will go for review, since a case that was no worse got more"
  _        | :replacement(_) => "will go for review"
  _        | :new or :repeat => "won't go for review"
}
