// The rulings that are waiting for an administrator.
import server/backend { User }
import ./access
import ./account
import ./cases { Summary }
import ./precedent { Ruling }
import ./state { State }

// Why a ruling is waiting, with the number of the case that it departs from.
pub type Cause = harsher(Int) | milder(Int) | asked_by(Text)

// `words` are the request for a review, or else the moderator's reason.
pub data Waiting { summary: Summary, cause: Cause, words: Text? }

const shown = 50

// Gives the oldest cases first.
export query oldest(user: User, db: State) -> List<Waiting> {
  rulings = access.rulings_in_review(db, user)
  rulings[..min(shown, rulings.size)].map(ruling => waiting(db, user, ruling))
}

fn waiting(db: State, user: User, ruling: Ruling) -> Waiting {
  summary = cases.summary(db, user, ruling)
  if access.latest_request(db, user, ruling.number) is some(request) {
    asker = account.name_of(db, request.author_id)
    return Waiting { summary, cause: :asked_by(asker), words: request.text.map(it => Text(it)) }
  }

  cause: Cause = match (ruling.fit, ruling.range.floor, ruling.range.ceiling) {
    (:harsher, _, some(ceiling)) => :harsher(ceiling.case_number)
    (:milder, some(floor), _) => :milder(floor.case_number)
    else => panic("only a departure is in review without a request")
  }

  Waiting {
    summary,
    cause,
    words: access.report(db, user, ruling.number).reason.map(it => Text(it)),
  }
}
