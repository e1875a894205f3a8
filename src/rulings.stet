// Recording a ruling.
import calls
import server/backend { Tx, User }
import server/private_rows { Private }
import ../share/guide { Guide }
import ../share/writing { Details, Statement, Title }
import ./access
import ./precedent { Ruling, range_for }
import ./state { Report, State, whole_team }

// `edition` is the one that the moderator wrote this by. It's part of her draft, so it lasts as
// long as that does. `level_ids` has a level for each factor that's known.
pub data Decision {
  edition: Int = 0,
  title: Title,
  details: Details,
  level_ids: List<Int>,
  response_id: Int,
  reason: Statement?,
}

const guide_changed = "The guide has changed since you began this. Check your ratings and your response, and record it again."

// Returns the case's number. The range is worked out here, in the change that saves the ruling, so
// it includes whatever colleagues have saved since the moderator's screen was drawn.
export mutation record(
  user: User,
  edit db: State,
  edit tx: Tx,
  replaces: Int?,
  decision: Decision,
) -> Int {
  spec may_replace = if replaces is some(replaced) { can_be_ruled_on_again(old db, replaced) }
  claim succeeds
    == (decision.edition == (old db).editions.size()
      and may_replace
      and is_acceptable(old db, decision))
  claim if succeeds { not (old db).rulings.has(result) }
  claim if succeeds { is_saved_as(db, result, decision, replaces) }

  // The harm: nobody's ruling contradicts one that stands without an administrator being asked.
  claim if succeeds and db.rulings.get(result) is some(saved) {
    every earlier in (old db).rulings.all().values() {
      if contradicts((old db).guide(), saved, earlier) { saved.status is :in_review }
    }
  }

  Decision { edition, title, details, level_ids, response_id, reason } = decision
  if edition != db.editions.size() { fail calls.invalid(guide_changed).with_code("guide_changed") }
  if replaces is some(replaced) { check_can_replace(db, user, replaced) }

  guide = db.guide()
  ratings = guide.ratings_of(level_ids)
  if ratings.size != level_ids.size or not guide.offers(ratings, response_id) {
    fail calls.invalid("Choose a response and levels that the guide offers.")
  }

  range = range_for(guide, access.rulings(db, user), ratings)
  fit = range.fit(guide.rung(response_id))
  if fit is :harsher and reason is none and range.ceiling is some(ceiling) {
    fail calls.invalid(
      "Case {ceiling.case_number} was at least as bad, and got “{guide.ladder[ceiling.rung].name}”. Write why this one calls for more, or choose a milder response.",
      field: "reason",
    )
  }

  number = db.rulings.size() + 1
  db.reports.insert(number, Private(whole_team, Report { title, details, reason }))
  db.rulings.insert(number, Ruling {
    number,
    ratings,
    response_id,
    status: if fit.is_departure() or replaces is not none { :in_review } else { :standing },
    moderator_id: tx.user_id,
    ruled_at: tx.now,
    edition,
    range,
    fit,
    replaces,
  })

  number
}

fn check_can_replace(db: State, user: User, number: Int) {
  if access.ruling(db, user, number).status != :overturned {
    fail calls.invalid("Case {number} still stands, so it can't be ruled on again.")
  }

  if db.replacement_of(number) is some(replacement) {
    fail calls.invalid("This report has already been ruled on again, as case {replacement}.")
  }
}

// ## For the claims

spec fn can_be_ruled_on_again(db: State, number: Int) -> Bool {
  db.rulings.get(number)?.status == :overturned and db.replacement_of(number) is none
}

// It takes one level for each factor that's rated, and a reason only if it's harsher than
// precedent.
spec fn is_acceptable(db: State, decision: Decision) -> Bool {
  guide = db.guide()
  ratings = guide.ratings_of(decision.level_ids)
  ratings.size == decision.level_ids.size
    and guide.offers(ratings, decision.response_id)
    and (decision.reason is not none or every earlier in db.rulings.all().values() {
      if earlier.status != :overturned and guide.is_no_worse(ratings, earlier.ratings) {
        guide.rung(decision.response_id) <= guide.rung(earlier.response_id)
      }
    })
}

spec fn is_saved_as(db: State, number: Int, decision: Decision, replaces: Int?) -> Bool {
  ruling = db.rulings.get(number) else return false
  stored = db.reports.get(number) else return false
  report = stored.read(private_rows.read_as(whole_team)) else return false
  ruling.ratings == db.guide().ratings_of(decision.level_ids)
    and ruling.response_id == decision.response_id
    and ruling.replaces == replaces
    and report
      == Report { title: decision.title, details: decision.details, reason: decision.reason }
}

spec fn contradicts(guide: Guide, ruling: Ruling, earlier: Ruling) -> Bool {
  gap = guide.rung(ruling.response_id) - guide.rung(earlier.response_id)
  earlier.status != :overturned
    and ((gap > 0 and guide.is_no_worse(ruling.ratings, earlier.ratings))
      or (gap < 0 and guide.is_no_worse(earlier.ratings, ruling.ratings)))
}
