// The other rulings that an administrator would want to look at along with one.
import server/backend { User }
import ./access
import ./cases { Summary }
import ./disagreements { disagree }
import ./precedent { Ruling }
import ./state { State }

pub data Selection { total: Int, newest: List<Summary> }

// `disagreeing` goes by today's guide, and `citing` had this case at an end of their range. Neither
// has an overturned ruling, and an exception disagrees with none.
pub data Related { disagreeing: Selection, citing: Selection }

const shown = 5

export query to_case(user: User, db: State, number: Int) -> Related {
  (ruling, guide) = (access.ruling(db, user, number), db.guide())
  others = access.rulings(db, user).filter(other => other.stands())
  Related {
    disagreeing: select(db, user, others.filter(it => disagree(guide, ruling, it))),
    citing: select(db, user, others.filter(it => cites(it, number))),
  }
}

fn cites(ruling: Ruling, number: Int) -> Bool {
  ruling.range.floor?.case_number == number or ruling.range.ceiling?.case_number == number
}

fn select(db: State, user: User, rulings: [Ruling]) -> Selection {
  newest = rulings[max(0, rulings.size - shown)..].reversed()
  Selection { total: rulings.size, newest: newest.map(ruling => cases.summary(db, user, ruling)) }
}
