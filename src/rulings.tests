import calls { ExportCall }
import tasks
import server/scenarios { kill, start }
import ../share/suggested { suggested_guide }
import ./helpers/accounts { joined }
import ./helpers/requests { admin_with_guide, revise, ruling }
import ./main { play }

with scenarios

test "a ruling harsher than one for a case at least as bad needs a reason" {
  play(() => {
    (_, ann, bo) = (admin_with_guide(), joined("ann"), joined("bo"))
    expect ann.send(ruling("2110", "One-day mute")) == 1
    expect bo.send(ruling(each("2110", "1110", "2???", "????"), "Ban")) fails e
      and e.field == "reason"
      and e.message.starts_with("Case 1 was at least as bad, and got “One-day mute”.")
    expect bo.send(ruling("1110", "Ban", reason: "They asked to be banned.")) == 2
  })
}

test "no reason is needed to match a case, go below it, or go above one that's milder somewhere" {
  play(() => {
    admin = admin_with_guide()
    _ = admin.send(ruling("2110", "One-day mute"))
    (places, response) = each(("2110", "One-day mute"), ("3222", "Warning"), ("0001", "Ban"))
    expect admin.send(ruling(places, response)) == 2
  })
}

test "a ruling that doesn't say when it was begun counts as knowing of no case" {
  play(() => {
    admin = admin_with_guide()
    _ = admin.send(ruling("2110", "Warning"))
    late = ruling("2110", "Ban", reason: "Because.", last_known_case: each(none, some(0), some(-1)))
    expect admin.send(late) fails e and e.message.starts_with("Case 1 was saved after you began")
    expect admin.send(ruling("2110", "Ban", reason: "Because.", last_known_case: 1)) == 2
  })
}

test "a reason or a title that has no words in it is refused" {
  play(() => {
    admin = admin_with_guide()
    _ = admin.send(ruling("2110", "Warning"))
    call = ruling("2110", "Ban", "TITLE", reason: "REASON")
    body = call.body.replace(each("REASON", "TITLE"), each("", " ", "-", "\u{200b}"))
    expect admin.send(ExportCall { ..call, body }) fails e and e.kind is :invalid
    expect admin.send(call) == 2
  })
}

test "a ruling can't use what the guide doesn't offer" {
  play(() => {
    admin = admin_with_guide()
    revise(admin, it => {
      it.factors[3].is_retired = true
      it.ladder[5].is_retired = true
    })

    expect admin.send(ruling("111?", "Warning")) fails e
      and e.message.starts_with("The guide has changed")
    for (places, response) in [("1111", "Warning"), ("111?", "Ban"), ("111?", "Flogging")] {
      expect admin.send(ruling(places, response, edition: 2)) fails e
        and e.message == "Choose a response and levels that the guide offers."
    }

    // These are two levels of one factor, and a level that doesn't exist.
    level_ids: List<Int> = each([11, 14], [11, 99])
    decision = Decision {
      edition: 2,
      title: "A report",
      details: "",
      level_ids,
      response_id: 101,
      reason: none,
    }

    expect admin.send(Server.rulings.record(none, decision)) fails e and e.kind is :invalid
    expect admin.send(ruling("111?", "Warning", edition: 2)) == 1
  })
}

test "nothing that a ruling has used can be removed from the guide" {
  play(() => {
    admin = admin_with_guide()
    _ = admin.send(ruling("1???", "Ban"))
    expect revise(admin, it => it.ladder.truncate(5)) fails e
      and e.message == "A ruling has used “Ban”, so it has to stay in the guide."
    expect revise(admin, it => { _ = it.factors.remove(0) }) fails e
      and e.message.contains("“Harm”")
    expect revise(admin, it => { _ = it.factors[0].levels.remove(1) }) fails e
      and e.message.contains("“Hurtful”")
    revise(admin, it => it.factors.truncate(1))
  })
}

test "of moderators who rule on like cases at once, none is harsher than one who was first" {
  play(() => {
    _ = admin_with_guide()
    moderators = ["ann", "bo", "cy", "di"].map(name => joined(name))
    simulate(only: [], () => {
      numbers = tasks.map_index(4, rung => {
        some(moderators[rung].send(ruling("1111", suggested_guide.ladder[rung].name)) catch e {
          expect e.field == "reason"
          return none
        })
      })

      // In the order of their responses, those that were saved have to run from last to first.
      saved = numbers.filter_map(number => number)
      expect numbers[0] is not none and saved == List.filled_by(saved.size, i => saved.size - i)
    })
  })
}

test "a ruling is saved once, and still guides, through a crash or a failing disk" {
  play(() => {
    admin = admin_with_guide()
    same_call = admin.with_header("idempotency-key", "first")
    _ = simulate(() => same_call.post_call(ruling("1111", "Warning")))
    expect same_call.send(ruling("1111", "Warning")) == 1
    kill()
    start([])
    expect admin.send(ruling("1111", "Ban")) fails e and e.field == "reason"
    expect admin.send(ruling("1111", "Warning")) == 2
  })
}
