// The rulings that are waiting for an administrator.
import server/backend { User }
import ./access
import ./account
import ./cases { Summary }
import ./precedent { Ruling }
import ./state { State }

// Why a ruling is waiting, with the number of the case that it replaces or departs from.
pub type Cause = replaces(Int) | harsher(Int) | milder(Int) | asked_by(Text)

// `words` are the request for a review, or else the moderator's reason.
pub data Waiting { summary: Summary, causes: List<Cause>, words: Text? }

const shown = 50

// Gives the oldest cases first.
export query oldest(user: User, db: State) -> List<Waiting> {
  rulings = access.rulings_in_review(db, user)
  rulings[..min(shown, rulings.size)].map(ruling => waiting(db, user, ruling))
}

fn waiting(db: State, user: User, ruling: Ruling) -> Waiting {
  summary = cases.summary(db, user, ruling)
  var causes = List<Cause>()
  if ruling.replaces is some(replaced) { causes.push(:replaces(replaced)) }

  if access.latest_request(db, user, ruling.number) is some(request) {
    causes.push(:asked_by(account.name_of(db, request.author_id)))
    return Waiting { summary, causes, words: request.text.map(it => Text(it)) }
  }

  match (ruling.fit, ruling.range.floor, ruling.range.ceiling) {
    (:harsher, _, some(ceiling)) => causes.push(:harsher(ceiling.case_number))
    (:milder, some(floor), _) => causes.push(:milder(floor.case_number))
    else => if causes.is_empty() {
      panic("only a departure or a replacement waits without a request")
    }
  }

  Waiting {
    summary,
    causes,
    words: access.report(db, user, ruling.number).reason.map(it => Text(it)),
  }
}
