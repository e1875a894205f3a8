// A small book of cases, for scenes to start from.
import server/scenarios { TestClient, wait }
import ./account { joined }
import ./cases { Case }
import ./editions { admin_with_guide }
import ./rulings { ruling }

pub data Team { admin: TestClient, ann: TestClient, bo: TestClient }

// Case | Harm, intent, history, targeting | Response
// 1    | 0 0 0 0 | Warning
// 2    | 1 1 0 1 | Post removed
// 3    | 1 2 1 1 | One-day mute
// 4    | 3 2 2 2 | Ban
// 5    | 2 2 1 1 | One-week suspension
// 6    | 0 2 2 ? | One-day mute
pub fn sample_book() -> Team {
  (admin, ann, bo) = (admin_with_guide(), joined("Ann"), joined("Bo"))
  _ = ann.send(ruling("0000", "Warning", "Spoilers in a thread's title"))
  _ = bo.send(ruling("1101", "Post removed", "Mocked a newcomer's first question"))
  _ = ann.send(ruling("1211", "One-day mute", "Insults after being asked to stop"))
  wait(24h)
  _ = bo.send(ruling("3222", "Ban", "Posted a teenager's home address"))
  _ = ann.send(ruling("2211", "One-week suspension", "Threatening private messages"))
  _ = bo.send(ruling("022?", "One-day mute", "Referral links in every thread"))
  Team { admin, ann, bo }
}

// Cases 1 to 4 have each level of harm in turn, and each got the next response up from a warning.
pub fn orderly_book() -> Team {
  team = Team { admin: admin_with_guide(), ann: joined("Ann"), bo: joined("Bo") }
  for harm, response in ["Warning", "Post removed", "One-day mute", "One-week suspension"] {
    _ = team.ann.send(ruling("{harm}???", response))
  }

  team
}

// The least harm, and the harshest response.
pub fn Team.record_the_bot(self) {
  _ = @bo.send(ruling("0???", "Ban", "The bot", reason: "It posts all night."))
}

// The most harm, and the mildest response.
pub fn Team.record_the_child(self) { _ = @bo.send(ruling("3???", "Warning", "The child")) }

pub fn Team.case(self, number: Int) -> Case { @bo.send(Server.cases.one(number)) }

pub fn Team.total(self) -> Int { @bo.send(Server.cases.counts()).total }
