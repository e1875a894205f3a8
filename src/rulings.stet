// Recording a ruling.
import calls { Seen }
import server/backend { Tx, User }
import server/private_rows { Private }
import ../share/writing { Details, Statement, Title }
import ./access
import ./precedent { Ruling, range_for }
import ./state { Report, State, whole_team }

// `level_ids` has a level for each factor that's known.
pub data Decision {
  title: Title,
  details: Details,
  level_ids: List<Int>,
  response_id: Int,
  reason: Statement?,
}

const guide_changed = "The guide has changed since you opened this. Check your ratings and your response, and record it again."

// Returns the case's number. The range is worked out here, in the change that saves the ruling, so
// it includes whatever colleagues have saved since the moderator's screen was drawn.
export mutation record(
  user: User,
  edit db: State,
  edit tx: Tx,
  edition: Seen<Int>,
  replaces: Int?,
  decision: Decision,
) -> Int {
  Decision { title, details, level_ids, response_id, reason } = decision
  edition.check_unchanged(db.editions.size(), guide_changed)
  if replaces is some(replaced) { check_can_replace(db, user, replaced) }

  guide = db.guide()
  ratings = guide.ratings_of(level_ids)
  if ratings.size != level_ids.size or not guide.offers(ratings, response_id) {
    fail calls.invalid("Choose a response and levels that the guide offers.")
  }

  range = range_for(guide, access.rulings(db, user), ratings)
  fit = range.fit(guide.rung(response_id))
  if fit is :harsher and reason is none and range.ceiling is some(ceiling) {
    fail calls.invalid(
      "Case {ceiling.case_number} was at least as bad, and got “{guide.ladder[ceiling.rung].name}”. Write why this one calls for more, or choose a milder response.",
      field: "reason",
    )
  }

  number = db.rulings.size() + 1
  db.reports.insert(number, Private(whole_team, Report { title, details, reason }))
  db.rulings.insert(number, Ruling {
    number,
    ratings,
    response_id,
    status: if fit.is_departure() { :in_review } else { :standing },
    moderator_id: tx.user_id,
    ruled_at: tx.now,
    edition: db.editions.size(),
    range,
    fit,
    replaces,
  })

  number
}

fn check_can_replace(db: State, user: User, number: Int) {
  if access.ruling(db, user, number).status != :overturned {
    fail calls.invalid("Case {number} still stands, so it can't be ruled on again.")
  }

  if db.replacement_of(number) is some(replacement) {
    fail calls.invalid("This report has already been ruled on again, as case {replacement}.")
  }
}
