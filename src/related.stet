// The other rulings that an administrator would want to look at along with one.
import server/backend { User }
import ../share/guide { Guide }
import ./access
import ./cases { Summary }
import ./precedent { Ruling }
import ./state { State }

pub data Selection { total: Int, newest: List<Summary> }

// `disagreeing` goes by today's guide, and `citing` had this case at an end of their range. Neither
// has an overturned ruling, and an exception disagrees with none.
pub data Related { disagreeing: Selection, citing: Selection }

const shown = 5

export query to_case(user: User, db: State, number: Int) -> Related {
  (ruling, guide) = (access.ruling(db, user, number), db.guide())
  others = access.rulings(db, user).filter(other => other.stands())
  Related {
    disagreeing: select(
      db,
      user,
      others.filter(it => ruling.guides() and it.guides() and disagree(guide, ruling, it)),
    ),
    citing: select(db, user, others.filter(it => cites(it, number))),
  }
}

fn disagree(guide: Guide, first: Ruling, second: Ruling) -> Bool {
  gap = guide.rung(first.response_id) - guide.rung(second.response_id)
  (gap > 0 and guide.is_no_worse(first.ratings, second.ratings))
    or (gap < 0 and guide.is_no_worse(second.ratings, first.ratings))
}

fn cites(ruling: Ruling, number: Int) -> Bool {
  ruling.range.floor?.case_number == number or ruling.range.ceiling?.case_number == number
}

fn select(db: State, user: User, rulings: [Ruling]) -> Selection {
  newest = rulings[max(0, rulings.size - shown)..].reversed()
  Selection { total: rulings.size, newest: newest.map(ruling => cases.summary(db, user, ruling)) }
}
