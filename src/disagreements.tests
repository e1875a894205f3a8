import ../share/suggested { suggested_guide }
import ./helpers/ratings { ruling_of }
import ./precedent { Status }

type Place = Int where -1 <= it <= 2  // -1 is unknown.
type Rung = Int where 0 <= it <= 5
data Drawn { places: [Place; 4], rung: Rung, status: Status, is_marked: Bool }

fn Drawn.ruling(self) -> Ruling {
  places = @places.map(place => if place < 0 { "?" } else { "{place}" }).join("")
  Ruling { ..ruling_of(1, places, @rung, @status), marked_in: if @is_marked { 0 } else { none } }
}

test "counting by kinds gives what comparing every pair does" (
  drawn: List<Drawn>,
  is_retired: Bool,
  is_reversed: Bool,
) {
  var guide = copy suggested_guide
  guide.factors[1].is_retired = is_retired
  if is_reversed {
    guide.factors[0].levels.reverse()
    guide.ladder.reverse()
  }

  // Some are there twice, since drawn rulings are seldom of one kind.
  rulings = (drawn + drawn[..drawn.size / 2]).map(it => it.ruling())
  expect count_disagreements(guide, rulings)
    == rulings.map(ruling => rulings.count(other => disagree(guide, ruling, other)))
}

test "two rulings that are rated the same disagree once, and an unknown counts as mildest" {
  rulings = [ruling_of(1, "1???", 1), ruling_of(2, "1000", 2), ruling_of(3, "1000", 2)]
  expect count_disagreements(suggested_guide, rulings) == [2, 1, 1]
}
