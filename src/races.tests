// Two things that happen at once have to end as if one of them came first. The set-ups are short,
// so that many orders are tried, and each branch has an `expect`, so that one that's never reached
// is reported.
import calls { Edit }
import tasks
import server/scenarios { TestClient }
import ../share/guide { Guide }
import ../share/suggested { suggested_guide }
import ./editions
import ./helpers/requests {
  admin_with_guide, call_for, count_cases, marked, overturned, read_case, ruling, same_again,
}
import ./main { play }

with scenarios

// Sends both calls at once, and returns why each was refused, or "" if it was saved.
fn race<A: Owned, B: Owned>(
  sender: TestClient,
  first: calls.ExportCall<A>,
  second: calls.ExportCall<B>,
) -> (Text, Text) {
  is_swapped = each(false, true)
  simulate(only: [], () => {
    if not is_swapped {
      return tasks.all(() => refusal(sender, first), () => refusal(sender, second))
    }

    (later, earlier) = tasks.all(() => refusal(sender, second), () => refusal(sender, first))
    (earlier, later)
  })
}

fn refusal<T: Owned>(sender: TestClient, call: calls.ExportCall<T>) -> Text {
  _ = sender.send(call) catch e { return Text(e.message) }
  ""
}

fn publishing(guide: Guide) -> calls.ExportCall<Guide> {
  Server.editions.publish(Edit.of(suggested_guide, guide))
}

test "a ruling with no reason gets past a precedent only if that was overturned first" {
  play(() => {
    admin = admin_with_guide()
    _ = admin.send(ruling("1111", "Warning"))
    (ruled, overturning) = race(admin, ruling("1111", "Ban"), call_for(admin, :overturn, 1))
    expect overturning == "" and read_case(admin, 1).summary.status is :overturned
    if ruled == "" {
      saved = read_case(admin, 2).summary
      expect saved.fit is :unprecedented and saved.status is :standing
    } else {
      expect ruled.starts_with("Case 1 was at least as bad") and count_cases(admin) == 1
    }
  })
}

test "a ruling goes for review only if the precedent that it departs from still stood" {
  play(() => {
    admin = admin_with_guide()
    _ = admin.send(ruling("1111", "Ban"))
    expect race(admin, ruling("1111", "Warning"), call_for(admin, :overturn, 1)) == ("", "")
    saved = read_case(admin, 2)
    if saved.range.floor is some(floor) {
      expect floor.case_number == 1 and saved.summary.fit is :milder
      expect saved.summary.status is :in_review
    } else {
      expect saved.summary.fit is :unprecedented and saved.summary.status is :standing
    }
  })
}

test "a ruling is judged by whether a case is an exception at the moment of saving" {
  play(() => {
    admin = admin_with_guide()
    _ = admin.send(ruling("1111", "Warning"))
    is_marking = each(true, false)
    if not is_marking { marked(admin, 1) }
    change = call_for(admin, if is_marking { :mark_exception } else { :make_precedent }, 1)
    expect race(admin, ruling("1111", "Ban", reason: "Because."), change) == ("", "")
    saved = read_case(admin, 2)
    if saved.range.ceiling is some(ceiling) {
      expect ceiling.case_number == 1 and saved.exceptions.count == 0
      expect saved.summary.fit is :harsher and saved.summary.status is :in_review
    } else {
      expect saved.exceptions.mildest?.case_number == 1
      expect saved.summary.fit is :unprecedented and saved.summary.status is :standing
    }
  })
}

test "a ruling with no reason never slips past a case while that's being marked" {
  play(() => {
    admin = admin_with_guide()
    _ = admin.send(ruling("1111", "Warning"))
    (ruled, marking) = race(admin, ruling("1111", "Ban"), call_for(admin, :mark_exception, 1))
    expect marking == "" and ruled.contains("was at least as bad") and count_cases(admin) == 1
  })
}

test "a ruling is never judged by an edition that its moderator hasn't seen" {
  play(() => {
    admin = admin_with_guide()
    _ = admin.send(ruling("1111", "Ban"))

    // By the new edition, a warning would be the harsher of the two.
    reversed = Guide { ..suggested_guide, ladder: suggested_guide.ladder.reversed() }
    (ruled, published) = race(admin, ruling("1111", "Warning"), publishing(reversed))
    expect published == ""
    if ruled == "" {
      saved = read_case(admin, 2)
      expect saved.edition == 1 and saved.summary.fit is :milder and saved.range.floor?.rung == 5
    } else {
      expect ruled.starts_with("The guide has changed") and count_cases(admin) == 1
    }
  })
}

test "a response is either used or removed, but never both" {
  play(() => {
    admin = admin_with_guide()
    without_ban = Guide { ..suggested_guide, ladder: suggested_guide.ladder[..5] }
    (ruled, published) = race(admin, ruling("1111", "Ban"), publishing(without_ban))
    in_force = admin.send(Server.editions.current()).guide
    if ruled == "" {
      expect published.starts_with("A ruling has used “Ban”")
      expect in_force == suggested_guide and count_cases(admin) == 1
    } else {
      expect ruled.starts_with("The guide has changed") and published == ""
      expect in_force == without_ban and count_cases(admin) == 0
    }
  })
}

test "of two rulings at once on the same overturned report, just one is saved" {
  play(() => {
    admin = admin_with_guide()
    overturned(admin, admin.send(ruling("1111", "Ban")))
    refusals = race(
      admin,
      ruling("1111", "Warning", "Ann's", replaces: 1),
      ruling("1111", "Warning", "Bo's", replaces: 1),
    )

    too_late: Text = "This report has already been ruled on again, as case 2."
    expect count_cases(admin) == 2
      and read_case(admin, 1).replaced_by == 2
      and read_case(admin, 2).replaces == 1
    if read_case(admin, 2).summary.title == "Ann's" {
      expect refusals == ("", too_late)
    } else {
      expect refusals == (too_late, "")
    }
  })
}

test "a ruling is given again only if it hadn't been overturned first" {
  play(() => {
    admin = admin_with_guide()
    _ = admin.send(ruling("1111", "Ban"))
    (repeated, overturning) = race(admin, same_again(admin, 1), call_for(admin, :overturn, 1))
    expect overturning == ""
    if repeated == "" {
      // Case 1 still stood, or it wouldn't have set the range.
      expect read_case(admin, 2).range.floor?.case_number == 1
    } else {
      expect repeated.starts_with("Case 1 has been overturned") and count_cases(admin) == 1
    }
  })
}

test "an overturning never follows a note that the administrator hasn't read" {
  play(() => {
    admin = admin_with_guide()
    _ = admin.send(ruling("1111", "Ban"))
    (noted, overturning) = race(admin, call_for(admin, :note, 1), call_for(admin, :overturn, 1))
    saved = read_case(admin, 1)
    actions = saved.remarks.map(remark => remark.action)
    expect noted == ""
    if overturning == "" {
      expect actions == [:overturn, :note] and saved.summary.status is :overturned
    } else {
      expect overturning.starts_with("Someone has just written")
      expect actions == [:note] and saved.summary.status is :standing
    }
  })
}

test "of two editions that are published at once, just one is saved" {
  play(() => {
    admin = admin_with_guide()
    guides = [3, 4].map(size => Guide { ..suggested_guide, ladder: suggested_guide.ladder[..size] })
    (first, second) = race(admin, publishing(guides[0]), publishing(guides[1]))
    current = admin.send(Server.editions.current())
    expect current.edition == 2
    if first == "" {
      expect second.contains("changed") and current.guide == guides[0]
    } else {
      expect first.contains("changed") and second == "" and current.guide == guides[1]
    }
  })
}
