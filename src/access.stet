// Who may see and do what. Every account belongs to the team, which shares all of its cases, so
// reading one takes just a `User`, which only the server can make for someone who has signed in.
import calls
import server/backend { User }
import server/private_rows { Private }
import ./precedent { Ruling, Status }
import ./roles { Role }
import ./state { Action, Remark, Report, State, whole_team }

const no_such_case = "There's no case with that number."

// ## Reading

// Oldest first.
pub fn rulings(db: State, _: User) -> List<Ruling> { db.rulings.all().values() }

pub fn rulings_in_review(db: State, _: User) -> List<Ruling> {
  db.rulings.all_with_key(it => it.status, Int(Status.in_review)).values()
}

pub fn ruling(db: State, _: User, number: Int) -> Ruling {
  db.rulings.get(number) else fail calls.not_found(no_such_case)
}

pub fn report(db: State, user: User, number: Int) -> Report {
  stored = db.reports.get(number) else panic("a report is saved with each ruling")
  open(user, stored)
}

// Oldest first. A case can have more remarks than a request has memory for, so nothing reads them
// all at once.
pub fn latest_remarks(db: State, user: User, number: Int, limit: Size) -> List<Remark> {
  newest_first = db.remarks.all().under(number).reversed().limit(limit)
  newest_first.map(row => open(user, row.value())).reversed()
}

pub fn latest_request(db: State, user: User, number: Int) -> Remark? {
  for row in db.remarks.all().under(number).reversed() {
    remark = open(user, row.value())
    if remark.action is :ask_for_review { return remark }
  }

  none
}

// This is the only way for a query to look inside a private row.
pub fn open<T: Copy + Owned>(_: User, stored: Private<T>) -> T {
  copy (stored.read(private_rows.read_as(whole_team)) else panic("every private row is the team's"))
}

// ## Acting on a case

// Says why someone may not do this to a case, or gives none if they may. The first match wins.
table refusal(role: Role, action: Action, status: Status) -> Str? {
  _          | :note                | _           => none
  :moderator | :uphold or :overturn | _           => "Only an administrator can decide that."
  _          | _                    | :overturned => "This ruling has already been overturned."
  _          | :ask_for_review      | :in_review  => "This ruling is already waiting for review."
  _          | :uphold              | :in_review  => none
  _          | :uphold              | _           => "This ruling isn't waiting for review."
  _          | _                    | _           => none
}

// No ruling is beyond an administrator's reach.
claim every status: Status {
  status is :overturned or refusal(:administrator, :overturn, status) is none
}

// The page offers just these.
pub fn actions(user: User, ruling: Ruling) -> List<Action> {
  Action.all.filter(action => refusal(roles.with_rank(user.role), action, ruling.status) is none)
}

// Refuses unless someone of this rank may do `action` to the case.
pub fn permit(db: State, rank: Int, number: Int, action: Action) {
  status = db.rulings.get(number)?.status else fail calls.not_found(no_such_case)
  if refusal(roles.with_rank(rank), action, status) is some(why) { fail calls.forbidden(why) }
}
