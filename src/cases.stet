// Cases, as the page shows them.
import server/backend { User }
import ../share/guide { Guide }
import ../share/range { Fit }
import ./access
import ./account
import ./precedent { Ruling, Status }
import ./state { State }

// `response` and `fit` are as they were when the ruling was saved.
pub data Summary {
  key number: Int,
  title: Text,
  response: Text,
  fit: Fit,
  status: Status,
  moderator: Text,
  ruled_at: Moment,
}

pub fn summary(db: State, user: User, ruling: Ruling) -> Summary {
  guide = guide_of(db, ruling)
  rung = guide.rung(ruling.response_id)
  Summary {
    number: ruling.number,
    title: access.report(db, user, ruling).title,
    response: guide.ladder[rung].name,
    fit: ruling.range.fit(rung),
    status: ruling.status,
    moderator: account.name_of(db, ruling.moderator_id),
    ruled_at: ruling.ruled_at,
  }
}

fn guide_of(db: State, ruling: Ruling) -> Guide {
  db.editions.get(ruling.edition)?.guide else panic("an edition is never removed")
}
