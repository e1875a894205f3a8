// Recording a ruling.
import calls { CallError }
import server/backend { Tx, User }
import server/private_rows { Private }
import ../share/guide { Guide, Ratings }
import ../share/origin { Origin }
import ../share/range { Objection }
import ../share/stops { Stop }
import ../share/writing { Details, Statement, Title }
import ./access
import ./precedent { Ruling, exceptions_for, range_for }
import ./state { Report, State, whole_team }

// `edition` is the one that the moderator wrote this by, and `last_known_case` is the latest that
// was saved when she began, or that she has since been stopped for. A stop for an exception goes in
// `last_named_exception` instead, since it tells her nothing of the precedents before it. They're
// part of her draft, so they last as long as that does. `level_ids` has a level for each factor
// that's known.
pub data Decision {
  edition: Int = 0,
  last_known_case: Int? = none,
  last_named_exception: Int? = none,
  title: Title,
  details: Details,
  level_ids: List<Int>,
  response_id: Int,
  reason: Statement?,
}

fn Decision.knew_of(self, earlier: Ruling) -> Bool {
  if earlier.number <= (@last_known_case else 0) { return true }
  named = @last_named_exception else return false
  if earlier.is_exception() { earlier.number <= named } else { earlier.number == named }
}

// Whether its moderator knew of a case that calls for a reason. An exception that she knew of
// doesn't prepare her for being harsher than a precedent.
fn Decision.foresaw(
  self,
  guide: Guide,
  rulings: [Ruling],
  ratings: Ratings,
  objection: Objection,
) -> Bool {
  claim result == any it in rulings {
    is_known(self, it)
      and got_less(guide, it, ratings, @response_id)
      and (if it.is_exception() { objection.is_exception })
  }

  rung = guide.rung(@response_id)
  rulings.any(it => {
    (it.guides() or (it.is_exception() and objection.is_exception))
      and @knew_of(it)
      and guide.rung(it.response_id) < rung
      and guide.is_no_worse(ratings, it.ratings)
  })
}

// Returns the case's number. The range is worked out here, in the change that saves the ruling, so
// it includes whatever colleagues have saved since the moderator's screen was drawn.
export mutation record(
  user: User,
  edit db: State,
  edit tx: Tx,
  replaces: Int?,
  decision: Decision,
) -> Int {
  spec may_replace = if replaces is some(replaced) { can_be_ruled_on_again(old db, replaced) }
  claim succeeds
    == (decision.edition == (old db).editions.size()
      and may_replace
      and is_acceptable(old db, decision))
  claim if succeeds { not (old db).rulings.has(result) }
  claim if succeeds { is_saved_as(db, result, decision, replaces) }

  // The harm: nobody's ruling contradicts a precedent without an administrator being asked.
  claim if succeeds and db.rulings.get(result) is some(saved) {
    every earlier in (old db).rulings.all().values() {
      if contradicts((old db).guide(), saved, earlier) { saved.status is :in_review }
    }
  }

  // An exception never sends it for review, since only a precedent or a replacement does.
  claim if succeeds and db.rulings.get(result) is some(saved) and saved.status is :in_review {
    replaces is not none or any earlier in (old db).rulings.all().values() {
      contradicts((old db).guide(), saved, earlier)
    }
  }

  // Nor is it harsher only because of cases that its moderator didn't know of.
  claim if succeeds and db.rulings.get(result) is some(saved) and saved.fit is :harsher {
    any earlier in (old db).rulings.all().values() {
      is_known(decision, earlier)
        and not earlier.is_exception()
        and got_less((old db).guide(), earlier, saved.ratings, saved.response_id)
    }
  }

  check_edition(db, decision)
  if replaces is some(replaced) { check_can_replace(db, user, replaced) }
  save(user, edit db, edit tx, Origin.new_or_replacing(replaces), decision)
}

// What every ruling goes through. The caller has checked its edition, and what its origin calls
// for.
pub fn save(user: User, edit db: State, edit tx: Tx, origin: Origin, decision: Decision) -> Int {
  guide = db.guide()
  ratings = offered_ratings(guide, decision)
  rulings = access.rulings(db, user)
  number = db.rulings.size() + 1
  range = range_for(guide, rulings, ratings)
  fit = range.fit(guide.rung(decision.response_id))
  ruling = Ruling {
    number,
    ratings,
    response_id: decision.response_id,
    status: if fit.is_departure() or origin is :replacement(_) { :in_review } else { :standing },
    moderator_id: tx.user_id,
    ruled_at: tx.now,
    edition: decision.edition,
    range,
    fit,
    replaces: origin.replaces(),
    exceptions: exceptions_for(guide, rulings, ratings),
  }

  check_reason(guide, rulings, ruling, origin, decision)
  Decision { title, details, reason, .. } = decision
  db.reports.insert(number, Private(whole_team, Report { title, details, reason }))
  db.rulings.insert(number, ruling)
  number
}

// ## Refusing

const guide_changed = "The guide has changed since you began this. Check your ratings and your response, and record it again."

pub fn check_edition(db: State, decision: Decision) {
  if decision.edition != db.editions.size() {
    fail calls.invalid(guide_changed).with_code(Stop.new_edition.code())
  }
}

fn check_can_replace(db: State, user: User, number: Int) {
  if access.ruling(db, user, number).status != :overturned {
    fail calls.invalid("Case {number} still stands, so it can't be ruled on again.")
  }

  if db.replacement_of(number) is some(replacement) {
    fail calls.invalid("This report has already been ruled on again, as case {replacement}.")
  }
}

// Refuses unless the guide offers its response and its levels, at most one for each factor.
fn offered_ratings(guide: Guide, decision: Decision) -> Ratings {
  ratings = guide.ratings_of(decision.level_ids)
  if ratings.size != decision.level_ids.size or not guide.offers(ratings, decision.response_id) {
    fail calls.invalid("Choose a response and levels that the guide offers.")
  }

  ratings
}

// If a case at least as bad got less, it takes a reason that was written in the knowledge of one.
fn check_reason(
  guide: Guide,
  rulings: [Ruling],
  ruling: Ruling,
  origin: Origin,
  decision: Decision,
) {
  objection = ruling.range.objection(ruling.exceptions, guide.rung(ruling.response_id)) else return
  if decision.reason is none {
    fail stop_for(objection, objection.refusal(guide, ruling.fit, origin))
  }

  if not decision.foresaw(guide, rulings, ruling.ratings, objection) {
    fail stop_for(objection, objection.news(guide))
  }
}

fn stop_for(objection: Objection, message: Str) -> CallError {
  number = objection.bound.case_number
  stop: Stop = if objection.is_exception { :exception(number) } else { :precedent(number) }
  calls.invalid(message, field: "reason").with_code(stop.code())
}

// ## For the claims

spec fn can_be_ruled_on_again(db: State, number: Int) -> Bool {
  db.rulings.get(number)?.status == :overturned and db.replacement_of(number) is none
}

// It takes one level for each factor that's rated. If a case at least as bad got less, it also
// takes a reason, and such a case that its moderator knew of. If a precedent did, then that has to
// be a precedent.
pub spec fn is_acceptable(db: State, decision: Decision) -> Bool {
  guide = db.guide()
  ratings = guide.ratings_of(decision.level_ids)
  rulings = db.rulings.all().values()
  ratings.size == decision.level_ids.size
    and guide.offers(ratings, decision.response_id)
    and every earlier in rulings {
      if got_less(guide, earlier, ratings, decision.response_id) {
        decision.reason is not none and any it in rulings {
          is_known(decision, it)
            and got_less(guide, it, ratings, decision.response_id)
            and (if it.is_exception() { earlier.is_exception() })
        }
      }
    }
}

spec fn is_known(decision: Decision, earlier: Ruling) -> Bool {
  earlier.number <= (decision.last_known_case else 0)
    or earlier.number == decision.last_named_exception
    or (earlier.is_exception()
      and decision.last_named_exception is some(named)
      and earlier.number <= named)
}

// Whether an earlier case, exception or not, calls for a reason for this response to these ratings.
spec fn got_less(guide: Guide, earlier: Ruling, ratings: Ratings, response_id: Int) -> Bool {
  earlier.status != :overturned
    and guide.is_no_worse(ratings, earlier.ratings)
    and guide.rung(earlier.response_id) < guide.rung(response_id)
}

pub spec fn is_saved_as(db: State, number: Int, decision: Decision, replaces: Int?) -> Bool {
  ruling = db.rulings.get(number) else return false
  stored = db.reports.get(number) else return false
  report = stored.read(private_rows.read_as(whole_team)) else return false
  ruling.ratings == db.guide().ratings_of(decision.level_ids)
    and ruling.response_id == decision.response_id
    and ruling.replaces == replaces
    and report
      == Report { title: decision.title, details: decision.details, reason: decision.reason }
}

spec fn contradicts(guide: Guide, ruling: Ruling, earlier: Ruling) -> Bool {
  gap = guide.rung(ruling.response_id) - guide.rung(earlier.response_id)
  earlier.status != :overturned
    and not earlier.is_exception()
    and ((gap > 0 and guide.is_no_worse(ruling.ratings, earlier.ratings))
      or (gap < 0 and guide.is_no_worse(earlier.ratings, ruling.ratings)))
}
