// What earlier cases say about a report that a moderator is rating.
import server/backend { User }
import ../share/guide { Guide, Ratings }
import ../share/range { Exceptions, Range }
import ./access
import ./cases { Remark, Summary }
import ./precedent { Ruling, exceptions_for, range_for }
import ./state { State }

// How an earlier case compares with the report, on every factor.
pub type Relation = worse | same | milder

// A precedent or an exception, as the form lists it.
pub data EarlierCase { summary: Summary, ratings: Ratings, details: Text, reason: Text? }

// `closest` begins with the cases that bear most on the range. `by_rung` counts all of them.
pub data Group { key relation: Relation, by_rung: List<Int>, closest: List<EarlierCase> }

pub data Exception { earlier: EarlierCase, relation: Relation, explanation: Remark }

// What the range would be if an unknown factor turned out to be at its worst.
pub data Doubt { key factor_id: Int, range: Range, exceptions: Exceptions }

// Each rung is a place on the ladder of `guide`. It's sent along so that the two always agree.
pub data Guidance {
  guide: Guide,
  range: Range,
  exceptions: Exceptions,
  groups: List<Group>,  // which have no exceptions
  closest_exceptions: List<Exception>,
  doubts: List<Doubt>,
}

// Each group lists at most `limit` cases, and so do the exceptions.
export query for_report(user: User, db: State, ratings: Ratings, limit: Size) -> Guidance {
  claim succeeds and result.guide == db.guide()
  claim succeeds and result.range == range_for(db.guide(), db.rulings.all().values(), ratings)
  claim succeeds
    and result.exceptions == exceptions_for(db.guide(), db.rulings.all().values(), ratings)

  (guide, rulings) = (db.guide(), access.rulings(db, user))
  range = range_for(guide, rulings, ratings)
  groups = Relation.all.map(relation => {
    related = closest_first(guide, rulings, ratings, relation)
    var by_rung = List.filled(guide.ladder.size, 0)
    for ruling in related { by_rung[guide.rung(ruling.response_id)] += 1 }
    closest = related[..min(limit, related.size)].map(ruling => earlier_case(db, user, ruling))
    Group { relation, by_rung, closest }
  })

  compared = exceptions_closest_first(guide, rulings, ratings)
  closest_exceptions = compared[..min(limit, compared.size)].map(((ruling, relation)) => Exception {
    earlier: earlier_case(db, user, ruling),
    relation,
    explanation: cases.explanation(db, user, ruling) else panic("it's an exception"),
  })

  Guidance {
    range,
    exceptions: exceptions_for(guide, rulings, ratings),
    groups,
    closest_exceptions,
    doubts: doubts(guide, rulings, ratings, range),
    guide,
  }
}

// Gives none for a case that's worse on one factor and milder on another.
fn relation_of(guide: Guide, earlier: Ratings, report: Ratings) -> Relation? {
  match (guide.is_no_worse(earlier, report), guide.is_no_worse(report, earlier)) {
    (true, true) => :same
    (true, false) => :milder
    (false, true) => :worse
    (false, false) => none
  }
}

// Worse cases bear on the range by their mildest response, and milder ones by their harshest.
fn closest_first(
  guide: Guide,
  rulings: [Ruling],
  ratings: Ratings,
  relation: Relation,
) -> List<Ruling> {
  var related =
    rulings.filter(it => it.guides() and relation_of(guide, it.ratings, ratings) == relation)
  direction = if relation is :milder { -1 } else { 1 }
  related.sort_by(it => (direction * guide.rung(it.response_id), -it.number))
  related
}

// Those that can call for a reason come first, beginning with the one that would be named.
fn exceptions_closest_first(
  guide: Guide,
  rulings: [Ruling],
  ratings: Ratings,
) -> List<(Ruling, Relation)> {
  var compared = rulings.filter_map(it => {
    if not it.is_exception() { return none }
    some((copy it, try relation_of(guide, it.ratings, ratings)))
  })

  compared.sort_by(
    ((it, relation)) => (relation is :milder, guide.rung(it.response_id), -it.number)
  )
  compared
}

fn earlier_case(db: State, user: User, ruling: Ruling) -> EarlierCase {
  report = access.report(db, user, ruling.number)
  EarlierCase {
    summary: cases.summary(db, user, ruling),
    ratings: ruling.ratings,
    details: report.details,
    reason: report.reason.map(reason => Text(reason)),
  }
}

// Lists just the unknown factors that could move the range.
fn doubts(guide: Guide, rulings: [Ruling], ratings: Ratings, range: Range) -> List<Doubt> {
  guide.active_factors().filter_map(factor => {
    if ratings.has(factor.id) { return none }
    var at_worst = copy ratings
    at_worst[factor.id] = (try factor.levels.last()).id
    moved = range_for(guide, rulings, at_worst)
    if moved.rungs() == range.rungs() { return none }
    Doubt {
      factor_id: factor.id,
      range: moved,
      exceptions: exceptions_for(guide, rulings, at_worst),
    }
  })
}
