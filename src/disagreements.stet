// The rulings that disagree with others, among which an administrator may find an exception.
import server/backend { User }
import ../share/guide { Guide }
import ./access
import ./cases { Summary }
import ./precedent { Ruling }
import ./state { State }

// `count` is how many rulings it disagrees with.
pub data Disputed { summary: Summary, count: Int }

pub data Disagreements { total: Int, first: List<Disputed> }

// Gives at most `limit` rulings, with the highest count first, and the newest on a tie.
export query most(user: User, db: State, limit: Size) -> Disagreements {
  rulings = access.rulings(db, user)
  counts = count_disagreements(db.guide(), rulings)
  var places = List.filled_by(rulings.size, at => at).filter(at => counts[at] > 0)
  places.sort_by(at => (-counts[at], -rulings[at].number))
  first = places[..min(limit, places.size)].map(at => Disputed {
    summary: cases.summary(db, user, rulings[at]),
    count: counts[at],
  })

  Disagreements { total: places.size, first }
}

// Whether one was no worse and got more, where neither is overturned or an exception.
pub fn disagree(guide: Guide, first: Ruling, second: Ruling) -> Bool {
  if not first.guides() or not second.guides() { return false }
  gap = guide.rung(first.response_id) - guide.rung(second.response_id)
  (gap > 0 and guide.is_no_worse(first.ratings, second.ratings))
    or (gap < 0 and guide.is_no_worse(second.ratings, first.ratings))
}

// All that `disagree` goes by in a precedent. It has a severity for each factor in use.
data Kind { rung: Int, severities: List<Int> }

// How many others each ruling would `disagree` with. Comparing every pair is too slow for a large
// book, so this compares their kinds, of which the suggested guide has only 648.
fn count_disagreements(guide: Guide, rulings: [Ruling]) -> List<Int> {
  factors = guide.active_factors()
  kinds_of_rulings = rulings.map(it => {
    if not it.guides() { return none }
    severities = factors.map(factor => factor.severity(it.ratings))
    some(Kind { rung: guide.rung(it.response_id), severities })
  })

  var sizes_by_kind = Map<Kind, Int>()
  for found in kinds_of_rulings {
    if found is some(kind) { sizes_by_kind.get_or_insert(kind, 0) += 1 }
  }

  kinds = sizes_by_kind.keys().sorted_by(kind => kind.rung)
  sizes = kinds.map(kind => sizes_by_kind[kind])
  var counts = List.filled(kinds.size, 0)
  for at, harsher in kinds {
    for other, milder in kinds {
      if milder.rung == harsher.rung { break }
      if not is_no_worse(harsher.severities, milder.severities) { continue }
      counts[at] += sizes[other]
      counts[other] += sizes[at]
    }
  }

  var counts_by_kind = Map<Kind, Int>()
  for at, kind in kinds { counts_by_kind[kind] = counts[at] }
  kinds_of_rulings.map(found => if found is some(kind) { counts_by_kind[kind] } else { 0 })
}

fn is_no_worse(first: [Int], second: [Int]) -> Bool {
  for at, severity in first {
    if severity > second[at] { return false }
  }

  true
}
