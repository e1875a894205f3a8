// Cases, as the page shows them.
import fields
import server/backend { User }
import ../share/guide { Guide, Ratings }
import ../share/range { Exceptions, Fit, Range }
import ./access
import ./account
import ./precedent { Ruling }
import ./state { State }

pub type Action = state.Action
pub type Status = precedent.Status

// `response` and `fit` are as they were when the ruling was saved.
pub data Summary {
  key number: Int,
  title: Text,
  response: Text,
  fit: Fit,
  status: Status,
  is_exception: Bool,
  moderator: Text,
  ruled_at: Moment,
}

pub Summary is fields.Fields

pub fn summary(db: State, user: User, ruling: Ruling) -> Summary {
  guide = guide_of(db, ruling)
  Summary {
    number: ruling.number,
    title: access.report(db, user, ruling.number).title,
    response: guide.ladder[guide.rung(ruling.response_id)].name,
    fit: ruling.fit,
    status: ruling.status,
    is_exception: ruling.is_exception(),
    moderator: account.name_of(db, ruling.moderator_id),
    ruled_at: ruling.ruled_at,
  }
}

fn guide_of(db: State, ruling: Ruling) -> Guide {
  db.editions.get(ruling.edition)?.guide else panic("an edition is never removed")
}

pub data Remark { action: Action, text: Text?, author: Text, at: Moment }

fn remark_of(db: State, saved: state.Remark) -> Remark {
  Remark {
    action: saved.action,
    text: saved.text.map(text => Text(text)),
    author: account.name_of(db, saved.author_id),
    at: saved.at,
  }
}

// Why a ruling is an exception, or none if it isn't one.
pub fn explanation(db: State, user: User, ruling: Ruling) -> Remark? {
  access.explanation(db, user, ruling).map(saved => remark_of(db, saved))
}

// `guide` is the edition that the case was ruled by.
pub data Case {
  summary: Summary,
  details: Text,
  reason: Text?,
  ratings: Ratings,
  response_id: Int,
  range: Range,
  exceptions: Exceptions,
  guide: Guide,
  edition: Int,
  is_edition_current: Bool,
  replaces: Int?,
  replaced_by: Int?,
  explanation: Remark?,   // if it's an exception
  remarks: List<Remark>,  // the latest, oldest first
  remark_count: Int,
  actions: List<Action>,  // that this user may take
}

export query one(user: User, db: State, number: Int, remark_limit: Size = 50) -> Case {
  ruling = access.ruling(db, user, number)
  report = access.report(db, user, number)
  Case {
    summary: summary(db, user, ruling),
    details: report.details,
    reason: report.reason.map(reason => Text(reason)),
    ratings: ruling.ratings,
    response_id: ruling.response_id,
    range: ruling.range,
    exceptions: ruling.exceptions,
    guide: guide_of(db, ruling),
    edition: ruling.edition,
    is_edition_current: ruling.edition == db.editions.size(),
    replaces: ruling.replaces,
    replaced_by: db.replacement_of(number),
    explanation: explanation(db, user, ruling),
    remarks: access.latest_remarks(db, user, number, remark_limit).map(it => remark_of(db, it)),
    remark_count: db.remarks.count_under(number),
    actions: access.actions(user, ruling),
  }
}

pub data Counts { total: Int, in_review: Int }

// Every open page asks for this after each change, so it doesn't read any rows.
export query counts(_: User, db: State) -> Counts {
  in_review = db.rulings.count_by(it => it.status, Int(Status.in_review))
  Counts { total: db.rulings.size(), in_review }
}
