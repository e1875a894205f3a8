// A small book of cases, for scenes to start from.
import server/scenarios { TestClient, wait }
import ./account { joined }
import ./editions { admin_with_guide }
import ./rulings { ruling }

pub data Team { admin: TestClient, ann: TestClient, bo: TestClient }

// Case | Harm, intent, history, targeting | Response
// 1    | 0 0 0 0 | Warning
// 2    | 1 1 0 1 | Post removed
// 3    | 1 2 1 1 | One-day mute
// 4    | 3 2 2 2 | Ban
// 5    | 2 2 1 1 | One-week suspension
// 6    | 0 2 2 ? | One-day mute
pub fn sample_book() -> Team {
  (admin, ann, bo) = (admin_with_guide(), joined("Ann"), joined("Bo"))
  _ = ann.send(ruling("0000", "Warning", "Spoilers in a thread's title"))
  _ = bo.send(ruling("1101", "Post removed", "Mocked a newcomer's first question"))
  _ = ann.send(ruling("1211", "One-day mute", "Insults after being asked to stop"))
  wait(24h)
  _ = bo.send(ruling("3222", "Ban", "Posted a teenager's home address"))
  _ = ann.send(ruling("2211", "One-week suspension", "Threatening private messages"))
  _ = bo.send(ruling("022?", "One-day mute", "Referral links in every thread"))
  Team { admin, ann, bo }
}
