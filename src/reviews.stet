// What happens to a case after it's ruled on: notes, requests for review, and decisions.
import calls { Seen }
import server/backend { Staff, Tx, User }
import server/private_rows { Private }
import ../share/writing { Statement }
import ./access
import ./precedent { Status }
import ./roles { Role }
import ./state { Action, Remark, State, whole_team }

// A case as an administrator saw it. Everything that can happen to a case adds a remark, so if the
// count is the same, nothing has happened since.
pub data Reading { number: Int, remark_count: Int }

export mutation add_note(user: User, edit db: State, edit tx: Tx, number: Int, text: Statement) {
  claim succeeds == (old db).rulings.has(number)
  claim if succeeds { has_added(old db, db, number, :note, text) }

  access.permit(db, user.role, number, :note)
  act(edit db, tx, number, :note, text)
}

export mutation ask(user: User, edit db: State, edit tx: Tx, number: Int, text: Statement) {
  claim succeeds == (status_of(old db, number) is some(:standing | :upheld))
  claim if succeeds { has_added(old db, db, number, :ask_for_review, text) }

  access.permit(db, user.role, number, :ask_for_review)
  act(edit db, tx, number, :ask_for_review, text)
}

export mutation uphold(
  staff: Staff,
  edit db: State,
  edit tx: Tx,
  seen: Seen<Reading>,
  text: Statement?,
) {
  spec is_open = status_of(old db, seen.value.number) is some(:in_review)
  claim succeeds == (is_administrator(staff) and is_open and is_latest(old db, seen.value))
  claim if succeeds { has_added(old db, db, seen.value.number, :uphold, text) }

  access.permit(db, staff.role, seen.value.number, :uphold)
  check_read(db, seen)
  act(edit db, tx, seen.value.number, :uphold, text)
}

export mutation overturn(
  staff: Staff,
  edit db: State,
  edit tx: Tx,
  seen: Seen<Reading>,
  text: Statement,
) {
  spec is_open = status_of(old db, seen.value.number) is some(:standing | :in_review | :upheld)
  claim succeeds == (is_administrator(staff) and is_open and is_latest(old db, seen.value))
  claim if succeeds { has_added(old db, db, seen.value.number, :overturn, text) }

  access.permit(db, staff.role, seen.value.number, :overturn)
  check_read(db, seen)
  act(edit db, tx, seen.value.number, :overturn, text)
}

export mutation mark_exception(
  staff: Staff,
  edit db: State,
  edit tx: Tx,
  seen: Seen<Reading>,
  text: Statement,
) {
  spec is_open = (old db).rulings.get(seen.value.number) is some(ruling)
    and ruling.status != :overturned
    and not ruling.is_exception()
  claim succeeds == (is_administrator(staff) and is_open and is_latest(old db, seen.value))
  claim if succeeds {
    has_added(old db, db, seen.value.number, :mark_exception, text)
  }

  access.permit(db, staff.role, seen.value.number, :mark_exception)
  check_read(db, seen)
  act(edit db, tx, seen.value.number, :mark_exception, text)
}

export mutation make_precedent(
  staff: Staff,
  edit db: State,
  edit tx: Tx,
  seen: Seen<Reading>,
  text: Statement,
) {
  spec is_open = (old db).rulings.get(seen.value.number) is some(ruling) and ruling.is_exception()
  claim succeeds == (is_administrator(staff) and is_open and is_latest(old db, seen.value))
  claim if succeeds {
    has_added(old db, db, seen.value.number, :make_precedent, text)
  }

  access.permit(db, staff.role, seen.value.number, :make_precedent)
  check_read(db, seen)
  act(edit db, tx, seen.value.number, :make_precedent, text)
}

fn check_read(db: State, seen: Seen<Reading>) {
  number = seen.value.number
  seen.check_unchanged(
    Reading { number, remark_count: db.remarks.count_under(number) },
    "Someone has just written on this case. Read that, and then decide.",
  )
}

fn act(edit db: State, tx: Tx, number: Int, action: Action, text: Statement?) {
  remark = Remark { action, text, author_id: tx.user_id, at: tx.now }
  place = db.remarks.count_under(number)
  db.remarks.insert((number, place), Private(whole_team, remark))
  _ = db.rulings.update(number, ruling => {
    match action {
      :note => {}
      :ask_for_review => ruling.status = :in_review
      :uphold => ruling.status = :upheld
      :overturn => ruling.status = :overturned
      :mark_exception => {
        ruling.marked_in = place
        if ruling.status is :in_review { ruling.status = :upheld }
      }
      :make_precedent => ruling.marked_in = none
    }
  })
}

// ## For the claims

spec fn status_of(db: State, number: Int) -> Status? { db.rulings.get(number)?.status }

spec fn is_administrator(staff: Staff) -> Bool { staff.role >= Role.administrator.rank() }

spec fn is_latest(db: State, reading: Reading) -> Bool {
  reading.remark_count == db.remarks.count_under(reading.number)
}

spec fn has_added(
  before: State,
  after: State,
  number: Int,
  action: Action,
  text: Statement?,
) -> Bool {
  after.remarks.get((number, before.remarks.count_under(number))) is some(stored)
    and stored.read(private_rows.read_as(whole_team)) is some(remark)
    and remark.action == action
    and remark.text == text
}
