import ../share/suggested { suggested_guide }
import ./helpers/ratings { rated, ruling_of }

fn ends(rulings: [Ruling], places: Str, guide: Guide = suggested_guide) -> (Int?, Int?) {
  range_for(guide, rulings, rated(places)).rungs()
}

test "the range runs from the harshest milder case to the mildest worse one" {
  rulings = [
    ruling_of(1, "1100", 1),
    ruling_of(2, "0000", 0),
    ruling_of(3, "2211", 3),
    ruling_of(4, "3222", 5),
    ruling_of(5, "3000", 4),  // Worse on one factor and milder on the rest, so it doesn't count.
  ]
  range = range_for(suggested_guide, rulings, rated("1111"))
  expect range.floor == Bound { rung: 1, case_number: 1 }
  expect range.ceiling == Bound { rung: 3, case_number: 3 }
  expect [0, 1, 3, 4].map(rung => range.fit(rung)) == [:milder, :consistent, :consistent, :harsher]
}

test "with no comparable case, any response will do" {
  expect range_for(suggested_guide, [], rated("1111")).fit(each(0, 5)) is :unprecedented
  expect ends([ruling_of(1, "2000", 2)], "0200") == (none, none)
}

test "an unknown factor counts as mildest, in the new case and in the earlier one" {
  expect ends([ruling_of(1, "1000", 2)], "1???") == (some(2), some(2))
  expect ends([ruling_of(1, "1???", 2)], "1000") == (some(2), some(2))
  expect ends([ruling_of(1, "1???", 2)], "1100") == (some(2), none)
  expect ends([ruling_of(1, "1100", 2)], "1???") == (none, some(2))
}

test "cases that disagree leave no consistent response, and the milder one needs no reason" {
  range =
    range_for(suggested_guide, [ruling_of(1, "2222", 1), ruling_of(2, "0000", 4)], rated("1111"))
  expect range.is_split()
  expect [1, 2, 4].map(rung => range.fit(rung)) == [:milder, :harsher, :harsher]
}

test "a retired factor isn't compared, and a retired response still guides" {
  var guide = copy suggested_guide
  guide.factors[0].is_retired = true
  guide.ladder[2].is_retired = true
  expect ends([ruling_of(1, "3111", 2)], "0111", guide: guide) == (some(2), some(2))
}

test "a tie cites the latest case" {
  range =
    range_for(suggested_guide, [ruling_of(1, "1111", 2), ruling_of(2, "1111", 2)], rated("1111"))
  expect range.floor?.case_number == 2 and range.ceiling?.case_number == 2
}

fn exception_of(number: Int, places: Str, rung: Int, status: Status = :standing) -> Ruling {
  Ruling { ..ruling_of(number, places, rung, status), marked_in: 0 }
}

test "an exception sets neither end of the range, whatever its status" {
  rulings = [ruling_of(1, "0000", 1), exception_of(2, "1111", 3, each(Status.all))]
  expect ends(rulings, "1111") == (some(1), none)
}

test "of the exceptions that were at least as bad, the mildest is named, and the newest on a tie" {
  rulings = [
    exception_of(1, "2222", 1),
    exception_of(2, "1111", 1),
    exception_of(3, "3222", 2),
    exception_of(4, "0000", 0),               // This is milder, so it's only counted.
    exception_of(5, "3000", 0),               // This can't be compared.
    exception_of(6, "3222", 0, :overturned),  // This is no longer an exception.
    ruling_of(7, "3222", 3),
  ]
  exceptions =
    exceptions_for(suggested_guide, each(rulings[..], rulings.reversed()[..]), rated("1111"))
  expect exceptions == Exceptions { count: 4, mildest: Bound { rung: 1, case_number: 2 } }

  range = range_for(suggested_guide, rulings, rated("1111"))
  expect [1, 2, 3, 4].map(rung => range.objection(exceptions, rung)?.subject() else "")
    == ["", "Case 2, an exception,", "Case 2, an exception,", "Case 7"]
}

// ## Against a plain model

type Place = Int where -1 <= it <= 2  // -1 is unknown.
type Rung = Int where 0 <= it <= 5
data Drawn { harm: Place, intent: Place, history: Place, rung: Rung, status: Status }

fn Drawn.places(self) -> Text {
  [@harm, @intent, @history, -1].map(place => if place < 0 { "?" } else { "{place}" }).join("")
}

fn Drawn.is_within(self, other: Drawn) -> Bool {
  [(@harm, other.harm), (@intent, other.intent), (@history, other.history)].all(
    ((mine, theirs)) => max(mine, 0) <= max(theirs, 0)
  )
}

test "the range matches a plain model" (earlier: List<Drawn>, report: Drawn) {
  rulings = earlier.map(it => ruling_of(1, it.places(), it.rung, it.status))
  counted = earlier.filter(it => it.status != :overturned)
  floor: Int? = counted.filter(it => it.is_within(report)).map(it => Int(it.rung)).max()
  ceiling: Int? = counted.filter(it => report.is_within(it)).map(it => Int(it.rung)).min()
  expect ends(rulings, report.places()) == (floor, ceiling)
}
