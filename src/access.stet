// Who may see and do what. Every account belongs to the team, which shares all of its cases, so
// reading one takes just a `User`, which only the server can make for someone who has signed in.
import calls
import server/backend { User }
import server/private_rows { Private }
import ./precedent { Ruling }
import ./state { Report, State, team }

// Oldest first.
pub fn rulings(db: State, _: User) -> List<Ruling> { db.rulings.all().values() }

pub fn ruling(db: State, _: User, number: Int) -> Ruling {
  db.rulings.get(number) else fail calls.not_found("There's no case with that number.")
}

pub fn report(db: State, user: User, number: Int) -> Report {
  stored = db.reports.get(number) else panic("a report is saved with each ruling")
  open(user, stored)
}

// This is the only way for a query to look inside a private row.
pub fn open<T: Copy + Owned>(_: User, stored: Private<T>) -> T {
  copy (stored.read(private_rows.read_as(team)) else panic("every private row is the team's"))
}
