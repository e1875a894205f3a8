import tasks
import server/scenarios { TestClient, kill, start }
import ./cases
import ./guidance
import ./helpers/accounts { invited }
import ./helpers/books { sample_book }
import ./helpers/ratings { rated }
import ./helpers/requests { call_for, marked, overturned, ruling }
import ./main { play }
import ./precedent { Status }

with scenarios

fn status_of(reader: TestClient, number: Int) -> Status {
  reader.send(Server.cases.one(number)).summary.status
}

test "an overturned ruling stops guiding at both ends of the range, even after a restart" {
  play(() => {
    team = sample_book()
    expect team.ann.send(ruling("1111", "One-week suspension")) fails e and e.field == "reason"
    for number in [2, 3] { overturned(team.admin, number) }
    kill()
    start([])
    advice = team.ann.send(Server.guidance.for_report(rated("1111"), 10))
    expect advice.range.rungs() == (some(0), some(3))
    expect advice.groups.map(group => group.closest.map(it => it.summary.number))
      == [[5, 4], [], [1]]
    expect team.ann.send(ruling("1111", "One-week suspension")) == 7
  })
}

test "a ruling outside its range waits for review, and guides meanwhile" {
  play(() => {
    team = sample_book()
    _ = team.ann.send(ruling("2211", "Warning"))
    _ = team.ann.send(ruling("0000", "Ban", reason: "They asked to leave."))
    expect [1, 5, 7, 8].map(it => status_of(team.bo, it))
      == [:standing, :standing, :in_review, :in_review]
    expect team.bo.send(ruling("2211", "One-week suspension")) fails e
      and e.message.starts_with("Case 7 ")
  })
}

test "each person is offered just what the server allows them, at each stage of a case" {
  play(() => {
    team = sample_book()
    for number in [2, 3] { team.bo.send(call_for(team.admin, :ask_for_review, number)) }
    team.admin.send(call_for(team.admin, :uphold, 3))
    for number in [4, 5, 6] { marked(team.admin, number) }
    overturned(team.admin, 4)
    team.bo.send(call_for(team.admin, :ask_for_review, 6))

    offers = [1, 2, 3, 4, 5, 6].map(number => [team.ann, team.admin].map(person => {
      person.send(Server.cases.one(number)).actions.map(action => action.name).join(" ")
    }))

    expect offers == [
      ["note ask_for_review", "note ask_for_review overturn mark_exception"],
      ["note", "note uphold overturn mark_exception"],
      ["note ask_for_review", "note ask_for_review overturn mark_exception"],
      ["note", "note"],
      ["note ask_for_review", "note ask_for_review overturn make_precedent"],
      ["note", "note uphold overturn make_precedent"],
    ]

    for number in 1..=6 {
      for person in [copy team.ann, copy team.admin] {
        offered = person.send(Server.cases.one(number)).actions
        for action in Action.all.filter(it => not offered.has(it)) {
          expect person.send(call_for(team.admin, action, number)) fails e and e.kind is :forbidden
        }
      }
    }
  })
}

test "an administrator can't decide without seeing the latest note" {
  play(() => {
    team = sample_book()
    team.bo.send(Server.reviews.ask(3, "This seems mild."))
    late = call_for(team.admin, each(:uphold, :overturn, :mark_exception), 3)
    team.ann.send(Server.reviews.add_note(3, "They apologized."))
    expect team.admin.send(late) fails e and e.message.starts_with("Someone has just written")
    expect status_of(team.admin, 3) is :in_review
  })
}

test "making a precedent again needs the latest note, and leaves a ruling waiting for review" {
  play(() => {
    team = sample_book()
    marked(team.admin, 3)
    late = call_for(team.admin, :make_precedent, 3)
    team.bo.send(Server.reviews.ask(3, "This seems mild."))
    expect team.admin.send(late) fails e and e.message.starts_with("Someone has just written")
    team.admin.send(call_for(team.admin, :make_precedent, 3))
    summary = team.bo.send(Server.cases.one(3)).summary
    expect summary.status is :in_review and not summary.is_exception
  })
}

test "of two administrators who decide at once, only one is heard" {
  play(() => {
    team = sample_book()
    admins = [copy team.admin, invited("cy", :administrator).0]
    team.bo.send(Server.reviews.ask(3, "This seems mild."))
    decisions = [call_for(team.admin, :uphold, 3), call_for(team.admin, :overturn, 3)]
    simulate(only: [], () => {
      replies = tasks.map_index(2, i => admins[i].post_call(decisions[i]).status() == 200)
      expect replies[0] != replies[1]
      expect status_of(team.bo, 3) == if replies[0] { :upheld } else { :overturned }
    })
  })
}

test "only an overturned report is ruled on again, and only once" {
  play(() => {
    team = sample_book()
    again = ruling("1211", "One-week suspension", replaces: 3)
    expect team.ann.send(again) fails e and e.message.starts_with("Case 3 still stands")
    overturned(team.admin, 3)
    expect team.ann.send(again) == 7
    expect team.bo.send(again) fails e
      and e.message == "This report has already been ruled on again, as case 7."
  })
}
