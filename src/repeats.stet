// "Same again": giving an earlier case's ratings and response to a new report.
import calls
import server/backend { Tx, User }
import ../share/direction { isolated }
import ../share/guide { Factor, Guide, Ratings, Response }
import ../share/stops { Stop }
import ./access
import ./precedent { Ruling }
import ./rulings { Decision }
import ./state { State }

// What a moderator is shown, all by one edition. `obstacle` says why it can't be given again.
pub data Offer {
  edition: Int,
  case_count: Int,
  factors: List<Factor>,
  ratings: Ratings,
  response: Response,
  obstacle: Text?,
}

export query offer(user: User, db: State, number: Int) -> Offer {
  claim succeeds == db.rulings.has(number)
  claim if succeeds and db.rulings.get(number) is some(original) {
    result.edition == db.editions.size()
      and result.case_count == db.rulings.size()
      and are_carried_over(db.guide(), original.ratings, result.ratings)
      and result.response.id == original.response_id
      and db.guide().ladder.has(result.response)
      and (result.obstacle is none)
        == (original.status != :overturned and not result.response.is_retired)
  }

  (original, guide) = (access.ruling(db, user, number), db.guide())
  Offer {
    edition: db.editions.size(),
    case_count: db.rulings.size(),
    factors: guide.active_factors(),
    ratings: still_rated(guide, original.ratings),
    response: guide.ladder[guide.rung(original.response_id)],
    obstacle: obstacle(guide, original),
  }
}

// Returns the new case's number. `decision` has the ratings and the response that its moderator was
// shown. It's then a ruling like any other, so it may need a reason, or be stopped once.
export mutation record(
  user: User,
  edit db: State,
  edit tx: Tx,
  number: Int,
  decision: Decision,
) -> Int {
  claim succeeds
    == (decision.edition == (old db).editions.size()
      and can_be_repeated_as(old db, number, decision)
      and rulings.is_acceptable(old db, decision))
  claim if succeeds { not (old db).rulings.has(result) }
  claim if succeeds { rulings.is_saved_as(db, result, decision, none) }

  // The harm: an overturned ruling is given again, or the new case isn't like the old one.
  claim if succeeds {
    (old db).rulings.get(number) is some(original)
      and db.rulings.get(result) is some(saved)
      and original.status != :overturned
      and saved.response_id == original.response_id
      and are_carried_over((old db).guide(), original.ratings, saved.ratings)
  }

  // Nor is the old case touched.
  claim if succeeds {
    db.rulings.get(number) == (old db).rulings.get(number)
      and identical(db.reports.get(number), (old db).reports.get(number))
      and identical(db.remarks, old db.remarks)
  }

  (original, guide) = (access.ruling(db, user, number), db.guide())

  // Retiring a response makes a new edition too, and she should hear the real cause.
  if obstacle(guide, original) is some(why) {
    fail calls.invalid(why).with_code(Stop.cannot_repeat.code())
  }

  rulings.check_edition(db, decision)
  if decision.response_id != original.response_id
      or guide.ratings_of(decision.level_ids) != still_rated(guide, original.ratings) {
    fail calls.invalid("Those aren't the ratings and the response of case {number}.")
  }

  rulings.save(user, edit db, edit tx, :repeat, decision)
}

// Leaves out the factors that have been retired.
fn still_rated(guide: Guide, ratings: Ratings) -> Ratings {
  claim are_carried_over(guide, ratings, result)

  var kept = copy ratings
  kept.retain((factor_id, _) => guide.factors.any(it => it.id == factor_id and not it.is_retired))
  kept
}

fn obstacle(guide: Guide, original: Ruling) -> Text? {
  if original.status is :overturned {
    return "Case {original.number} has been overturned, so its ruling can't be given again."
  }

  response = guide.ladder[guide.rung(original.response_id)]
  if response.is_retired {
    return "“{isolated(response.name)}” has been retired, so it can't be given again."
  }

  none
}

// ## For the claims

// Each factor that's in use is as it was, known or not, and no other is rated.
spec fn are_carried_over(guide: Guide, original: Ratings, ratings: Ratings) -> Bool {
  every id: Int {
    is_in_use = any factor in guide.factors { factor.id == id and not factor.is_retired }
    ratings.get(id) == if is_in_use { original.get(id) } else { none }
  }
}

spec fn can_be_repeated_as(db: State, number: Int, decision: Decision) -> Bool {
  original = db.rulings.get(number) else return false
  guide = db.guide()
  original.status != :overturned
    and decision.response_id == original.response_id
    and not guide.ladder[guide.rung(original.response_id)].is_retired
    and are_carried_over(guide, original.ratings, guide.ratings_of(decision.level_ids))
}
