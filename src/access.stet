// Who may see and do what. Every account belongs to the team, which shares all of its cases, so
// reading one takes just a `User`, which only the server can make for someone who has signed in.
import calls
import server/backend { User }
import server/private_rows { Private }
import ./precedent { Ruling, Status }
import ./roles { Role }
import ./state { Action, Remark, Report, State, whole_team }

const no_such_case = "There's no case with that number."
const only_administrators = "Only an administrator can decide that."

// ## Reading

// Oldest first.
pub fn rulings(db: State, _: User) -> List<Ruling> { db.rulings.all().values() }

pub fn rulings_in_review(db: State, _: User) -> List<Ruling> {
  db.rulings.all_with_key(it => it.status, Int(Status.in_review)).values()
}

pub fn ruling(db: State, _: User, number: Int) -> Ruling {
  db.rulings.get(number) else fail calls.not_found(no_such_case)
}

pub fn report(db: State, user: User, number: Int) -> Report {
  stored = db.reports.get(number) else panic("a report is saved with each ruling")
  open(user, stored)
}

// Oldest first. A case can have more remarks than a request has memory for, so nothing reads them
// all at once.
pub fn latest_remarks(db: State, user: User, number: Int, limit: Size) -> List<Remark> {
  newest_first = db.remarks.all().under(number).reversed().limit(limit)
  newest_first.map(row => open(user, row.value())).reversed()
}

pub fn latest_request(db: State, user: User, number: Int) -> Remark? {
  for row in db.remarks.all().under(number).reversed() {
    remark = open(user, row.value())
    if remark.action is :ask_for_review { return remark }
  }

  none
}

// The remark that made this ruling an exception, or none if it isn't one.
pub fn explanation(db: State, user: User, ruling: Ruling) -> Remark? {
  if not ruling.is_exception() { return none }
  key = (ruling.number, try ruling.marked_in)
  open(user, db.remarks.get(key) else panic("a mark is saved with its remark"))
}

// This is the only way for a query to look inside a private row.
pub fn open<T: Copy + Owned>(_: User, stored: Private<T>) -> T {
  copy (stored.read(private_rows.read_as(whole_team)) else panic("every private row is the team's"))
}

// ## Acting on a case

// Says why someone may not do this to a case, or gives none if they may. The first match wins.
table refusal(role: Role, action: Action, status: Status, is_exception: Bool) -> Str? {
  _          | :note                | _           | _     => none
  :moderator | :uphold or :overturn | _           | _     => only_administrators
  :moderator | :mark_exception      | _           | _     => only_administrators
  :moderator | :make_precedent      | _           | _     => only_administrators
  _          | _                    | :overturned | _     => "This ruling has already been overturned."
  _          | :ask_for_review      | :in_review  | _     => "This ruling is already waiting for review."
  _          | :uphold              | :in_review  | _     => none
  _          | :uphold              | _           | _     => "This ruling isn't waiting for review."
  _          | :mark_exception      | _           | true  => "This ruling is already an exception."
  _          | :make_precedent      | _           | false => "This ruling isn't an exception."
  _          | _                    | _           | _     => none
}

// No ruling is beyond an administrator's reach.
claim every status: Status {
  every is_exception: Bool {
    status is :overturned or refusal(:administrator, :overturn, status, is_exception) is none
  }
}

// The page offers just these.
pub fn actions(user: User, ruling: Ruling) -> List<Action> {
  role = roles.with_rank(user.role)
  Action.all.filter(action => refusal(role, action, ruling.status, ruling.is_exception()) is none)
}

// Refuses unless someone of this rank may do `action` to the case.
pub fn permit(db: State, rank: Int, number: Int, action: Action) {
  case = db.rulings.get(number) else fail calls.not_found(no_such_case)
  if refusal(roles.with_rank(rank), action, case.status, case.is_exception()) is some(why) {
    fail calls.forbidden(why)
  }
}
