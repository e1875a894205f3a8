import tasks
import server/scenarios
import ./cases
import ./helpers/books { orderly_book }
import ./helpers/ratings { rated }
import ./helpers/requests { as_offered, marked, overturned, revise, ruling, same_again }
import ./main { play }

with scenarios

test "only a case's own ratings and response can be given again" {
  play(() => {
    team = orderly_book()
    offered = as_offered(team.bo, 2, "Because.")
    for decision in [
      Decision { ..offered, response_id: 101 },
      Decision { ..offered, level_ids: [13] },
      Decision { ..offered, level_ids: [12, 21] },
      Decision { ..offered, level_ids: [] },
    ] {
      expect team.bo.send(Server.repeats.record(2, decision)) fails e
        and e.message == "Those aren't the ratings and the response of case 2."
    }

    expect team.bo.send(Server.repeats.record(9, offered)) fails e and e.kind is :not_found
    expect team.bo.send(Server.repeats.record(2, offered)) == 5
  })
}

test "a call that was made ready before an overturning or a retirement is told of that" {
  play(() => {
    team = orderly_book()
    (second, third) = (same_again(team.bo, 2), same_again(team.bo, 3))
    overturned(team.admin, 3)
    revise(team.admin, it => { it.ladder[1].is_retired = true })
    expect team.bo.send(third) fails e
      and e.message == "Case 3 has been overturned, so its ruling can't be given again."
    expect team.bo.send(second) fails e
      and e.message == "“Post removed” has been retired, so it can't be given again."
    expect team.bo.send(Server.cases.counts()).total == 4
  })
}

test "a factor's rating is left out while it's retired, and is given again once it's back" {
  play(() => {
    team = orderly_book()
    _ = team.ann.send(ruling("12??", "Post removed"))
    stale = same_again(team.bo, 5)
    revise(team.admin, it => { it.factors[1].is_retired = true })
    expect team.bo.send(stale) fails e and e.code == "guide_changed"
    expect team.bo.send(same_again(team.bo, 5)) == 6
    revise(team.admin, it => { it.factors[1].is_retired = false })
    for number in [5, 6] { _ = team.bo.send(same_again(team.bo, number)) }
    expect [6, 7, 8].map(it => team.bo.send(Server.cases.one(it)).ratings)
      == [rated("1???"), rated("12??"), rated("1???")]
  })
}

test "a repeat needs a reason of its own if a case at least as bad got less, exception or not" {
  play(() => {
    team = orderly_book()
    team.record_the_child()
    is_exception = each(false, true)
    if is_exception { marked(team.admin, 5) }
    expect team.bo.send(same_again(team.bo, 2)) fails e and e.field == "reason"
    expect team.bo.send(same_again(team.bo, 2, "An adult.")) == 6
    expect team.bo.send(same_again(team.bo, 6)) fails e and e.field == "reason"
    expect team.bo.send(Server.cases.one(6)).summary.status
      == if is_exception { :standing } else { :in_review }
  })
}

test "a repeat of a replacement replaces nothing, and doesn't go for review on that account" {
  play(() => {
    team = orderly_book()
    overturned(team.admin, 2)
    _ = team.ann.send(ruling("1???", "Warning", replaces: 2))
    saved = team.bo.send(Server.cases.one(team.bo.send(same_again(team.bo, 5))))
    expect saved.replaces is none and saved.summary.status is :standing
  })
}

test "moderators who give one ruling again at once each get a case of their own" {
  play(() => {
    team = orderly_book()
    (senders, call) = ([team.admin, team.ann, team.bo], same_again(team.bo, 2))
    simulate(only: [], () => {
      numbers = tasks.map_index(3, at => senders[at].send(call))
      expect numbers.sorted() == [5, 6, 7]
      expect numbers.map(it => team.bo.send(Server.cases.one(it)).summary.moderator)
        == ["Admin", "Ann", "Bo"]
    })
  })
}
