// Small books of cases, for scenes to start from.
import calls { Edit }
import server/scenarios { TestClient, wait }
import ../../share/writing { Hint, Name, Statement, Title }
import ../account { UserName }
import ../cases { Case }
import ../reviews
import ./accounts { joined }
import ./requests { admin_with_guide, count_cases, marked, overturned, read_case, revise, ruling }

pub data Team { admin: TestClient, ann: TestClient, bo: TestClient }

// The suggested guide is in force, and Ann and Bo are moderators.
pub fn empty_book() -> Team {
  Team { admin: admin_with_guide(), ann: joined("Ann"), bo: joined("Bo") }
}

// Case | Harm, intent, history, targeting | Response
// 1    | 0 0 0 0 | Warning
// 2    | 1 1 0 1 | Post removed
// 3    | 1 2 1 1 | One-day mute
// 4    | 3 2 2 2 | Ban
// 5    | 2 2 1 1 | One-week suspension
// 6    | 0 2 2 ? | One-day mute
pub fn sample_book() -> Team {
  Team { admin, ann, bo } = empty_book()
  _ = ann.send(ruling("0000", "Warning", "Spoilers in a thread's title"))
  _ = bo.send(ruling("1101", "Post removed", "Mocked a newcomer's first question"))
  _ = ann.send(ruling("1211", "One-day mute", "Insults after being asked to stop"))
  wait(24h)
  _ = bo.send(ruling("3222", "Ban", "Posted a teenager's home address"))
  _ = ann.send(ruling("2211", "One-week suspension", "Threatening private messages"))
  _ = bo.send(ruling("022?", "One-day mute", "Referral links in every thread"))
  Team { admin, ann, bo }
}

// Cases 1 to 4 have each level of harm in turn, and each got the next response up from a warning.
// All are Ann's. Case 2 also has a reason and details, which "Same again" mustn't copy.
pub fn orderly_book() -> Team {
  team = empty_book()
  for call in [
    ruling("0???", "Warning"),
    ruling("1???", "Post removed", reason: "Mocked a newcomer", details: "In the lobby."),
    ruling("2???", "One-day mute"),
    ruling("3???", "One-week suspension"),
  ] {
    _ = team.ann.send(call)
  }

  team
}

// Each kind of remark, badge and list is on some screen. `typed` gives all that people have typed,
// from the most characters that it may have and a number that sets it apart.
pub fn crowded_book(typed: fn(Int, Int) -> Text) -> Team {
  team = orderly_book()
  revise(team.admin, it => {
    for edit factor in it.factors {
      factor.name = Name.of(typed(60, factor.id)) else never
      factor.question = Hint.of(typed(300, 0)) else never
      for edit level in factor.levels { level.name = Name.of(typed(60, level.id)) else never }
    }

    for edit response in it.ladder {
      response.name = Name.of(typed(60, response.id)) else never
      response.description = Hint.of(typed(300, 0)) else never
    }
  })

  for number, person in [team.admin, team.ann, team.bo] {
    name = UserName.of(typed(100, number)) else never
    _ = person.send(Server.account.rename(Edit.of(person.send(Server.account.me()).name, name)))
  }

  title = Title.of(typed(120, 0)) else never
  words = Statement.of(typed(2_000, 0)) else never
  for (places, response) in [
    ("1???", "Warning"), ("3???", "Warning"), ("1???", "Ban"), ("01??", "Post removed"),
    ("02??", "Ban"),
  ] {
    _ = team.bo.send(ruling(places, response, title, words, edition: 2))
  }

  marked(team.admin, 6, words)
  overturned(team.admin, 9)
  team.bo.send(Server.reviews.ask(2, words))
  team
}

// The least harm, and the harshest response.
pub fn Team.record_the_bot(self) {
  _ = @bo.send(ruling("0???", "Ban", "The bot", reason: "It posts all night."))
}

// The most harm, and the mildest response.
pub fn Team.record_the_child(self) { _ = @bo.send(ruling("3???", "Warning", "The child")) }

pub fn Team.case(self, number: Int) -> Case { read_case(@bo, number) }

pub fn Team.total(self) -> Int { count_cases(@bo) }
