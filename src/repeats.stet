// "Same again": giving an earlier case's ratings and response to a new report.
import calls
import server/backend { Tx, User }
import ../share/guide { Factor, Guide, Ratings, Response }
import ./access
import ./precedent { Ruling }
import ./rulings { Decision }
import ./state { State }

// What a moderator is shown, all by one edition. `obstacle` says why it can't be given again.
pub data Offer {
  edition: Int,
  case_count: Int,
  factors: List<Factor>,
  ratings: Ratings,
  response: Response,
  obstacle: Text?,
}

export query offer(user: User, db: State, number: Int) -> Offer {
  (original, guide) = (access.ruling(db, user, number), db.guide())
  Offer {
    edition: db.editions.size(),
    case_count: db.rulings.size(),
    factors: guide.active_factors(),
    ratings: still_rated(guide, original.ratings),
    response: guide.ladder[guide.rung(original.response_id)],
    obstacle: obstacle(guide, original),
  }
}

// Returns the new case's number. `decision` has the ratings and the response that its moderator was
// shown. It's then a ruling like any other, so it may need a reason, or be stopped once.
export mutation record(
  user: User,
  edit db: State,
  edit tx: Tx,
  number: Int,
  decision: Decision,
) -> Int {
  (original, guide) = (access.ruling(db, user, number), db.guide())

  // Retiring a response makes a new edition too, and she should hear the real cause.
  if obstacle(guide, original) is some(why) { fail calls.invalid(why).with_code("cannot_repeat") }
  rulings.check_edition(db, decision)
  if decision.response_id != original.response_id
      or guide.ratings_of(decision.level_ids) != still_rated(guide, original.ratings) {
    fail calls.invalid("Those aren't the ratings and the response of case {number}.")
  }

  rulings.record(user, edit db, edit tx, none, decision)
}

// Leaves out the factors that have been retired.
fn still_rated(guide: Guide, ratings: Ratings) -> Ratings {
  var kept = copy ratings
  kept.retain((factor_id, _) => guide.factors.any(it => it.id == factor_id and not it.is_retired))
  kept
}

fn obstacle(guide: Guide, original: Ruling) -> Text? {
  if original.status is :overturned {
    return "Case {original.number} has been overturned, so its ruling can't be given again."
  }

  response = guide.ladder[guide.rung(original.response_id)]
  if response.is_retired {
    return "“{response.name}” has been retired, so it can't be given again."
  }

  none
}
