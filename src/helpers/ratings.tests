// Ratings and rulings by the suggested guide, as plain values.
import ../../share/guide { Ratings }
import ../../share/range { Range }
import ../../share/suggested { suggested_guide }
import ../precedent { Ruling, Status }

// Rates the suggested guide's factors by a character each, in order: the level's place from 0, or ?
// for unknown. So "20?1" is frightening, accidental, of unknown history and aimed at a person.
pub fn rated(places: Str) -> Ratings {
  var ratings = Ratings()
  for i, factor in suggested_guide.factors {
    if places[i].to_digit(10) is some(place) { ratings[factor.id] = factor.levels[place].id }
  }

  ratings
}

pub fn ruling_of(number: Int, places: Str, rung: Int, status: Status = :standing) -> Ruling {
  Ruling {
    number,
    ratings: rated(places),
    response_id: suggested_guide.ladder[rung].id,
    status,
    moderator_id: "ann",
    ruled_at: Moment.epoch(),
    edition: 1,
    range: Range {},
    fit: :unprecedented,
  }
}
