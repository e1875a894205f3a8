import calls { Edit }
import test_tabs
import server/access_test { Customer }
import server/request_search
import server/scenarios { TestClient, anonymous, checkpoint, wait }
import server/two_worlds
import ../share/writing { Statement, Title }
import ./cases
import ./editions
import ./guidance
import ../share/guide { Guide }
import ../share/suggested { suggested_guide }
import ./helpers/accounts { invited, joined, signed_in }
import ./helpers/books { sample_book }
import ./helpers/ratings { rated }
import ./helpers/requests {
  admin_with_guide, call_for, marked, overturned, reading, revise, same_again,
}
import ./main { play }
import ./people
import ./repeats
import ./reviews
import ./rulings

// The whole team shares one book, so this tests the roles. It finds each export by itself.
test "each route refuses those who may not use it" with scenarios {
  set_time_limit(5m)
  access_test.run(play, set_up_users, [:shared("/*")])
}

// These play a scene twice, changing only a secret, and fail if any route then sends an outsider
// something different.
test "only an administrator can tell what a member's email address is" with scenarios {
  set_time_limit(5m)
  two_worlds.run(play, worlds => {
    (admin, (bo, _)) = (signed_in("admin"), invited("bo"))
    _ = worlds.secretly_either(
      owner: admin,
      outsiders: [bo, anonymous()],
      () => admin.post_call(Server.people.invite("Ann", "ann@example.com", :moderator)),
      () => admin.post_call(Server.people.invite("Ann", "amy@example.com", :moderator)),
    )
    expect bo.send(publishing()) fails e and e.kind is :forbidden
  })
}

test "a visitor, or someone who has left, can't tell that there's been a ruling" with scenarios {
  set_time_limit(5m)
  two_worlds.run(play, worlds => {
    (admin, (leaver, leaver_id)) = (admin_with_guide(), invited("bo"))
    _ = admin.send(Server.people.set_disabled(leaver_id, true))
    _ = worlds.secretly(owner: admin, outsiders: [leaver, anonymous()], () => {
      admin.post_call(requests.ruling("1111", "Ban", "Harassment", reason: "It went on for weeks."))
    })

    expect leaver.send(publishing()) fails e and e.kind is :signed_out
    for outsider in [leaver, anonymous()] {
      expect outsider.send(Server.guidance.for_report(rated("1111"), 10)) fails e
        and e.kind is :signed_out
      expect outsider.send(requests.ruling("0000", "Ban")) fails e and e.kind is :signed_out
      expect outsider.send(Server.repeats.offer(1)) fails e and e.kind is :signed_out
      expect outsider.send(repeating()) fails e and e.kind is :signed_out
    }
  })
}

// The first of those has no cases, so it wouldn't see an address that's sent along with one.
test "no screen is sent the address of a case's or an edition's author" with scenarios, test_tabs {
  play(() => {
    team = sample_book()
    team.ann.send(Server.reviews.ask(3, "This seems mild."))
    overturned(team.admin, 1)
    marked(team.admin, 2)
    team.record_the_bot()
    tab = team.bo.open_tab("/")
    for path in [
      "/cases", "/cases/1", "/cases/2", "/cases/3", "/review", "/review/disagreements", "/guide",
      "/people",
    ] {
      tab.visit(path)
    }

    received = tab.received_text()
    expect received.contains("This seems mild.") and not received.contains("@example.com")
    expect team.admin.open_tab("/people").received_text().contains("ann@example.com")
  })
}

test "what people write about a case isn't logged or mailed, even if it's refused" with scenarios {
  play(() => {
    (admin, since) = (admin_with_guide(), checkpoint())
    (ann, secret) = (joined("ann"), Statement.of("Jo Bloggs of Elm Street") else never)
    title = Title.of(secret) else never
    _ = ann.send(requests.ruling("1111", "Warning", title, secret))
    expect ann.send(requests.ruling("1111", "Ban", title)) fails e and e.field == "reason"
    ann.send(Server.reviews.ask(1, secret))
    expect ann.send(Server.reviews.add_note(2, secret)) fails e and e.kind is :not_found
    marked(admin, 1, secret)
    admin.send(Server.reviews.make_precedent(reading(admin, 1), secret))
    admin.send(Server.reviews.overturn(reading(admin, 1), secret))
    wait(1m)
    expect since.places_reached(secret).is_empty()
    expect since.places_reached("/reset#") == [:mail("ann@example.com")]
  })
}

test "a page that's open is hidden, and learns nothing more, once its account is disabled"
    with scenarios, test_tabs {
  play(() => {
    (admin, (leaver, leaver_id)) = (admin_with_guide(), invited("bo"))
    tab = leaver.open_tab("/cases")
    _ = admin.send(requests.ruling("1111", "Warning", "While Bo was here"))
    wait(5s)
    expect tab.screen().contains("While Bo was here")
    _ = admin.send(Server.people.set_disabled(leaver_id, true))
    _ = admin.send(requests.ruling("1111", "Warning", "After Bo had left"))
    wait(1m)
    received = tab.received_text()
    expect received.contains("While Bo was here") and not received.contains("After Bo had left")
    expect tab.is_visible("Your session has ended.")
      and not tab.screen().contains("While Bo was here")
  })
}

// `two_worlds` can't make this call up by itself.
fn publishing() -> calls.ExportCall<Guide> {
  Server.editions.publish(Edit.of(Guide {}, suggested_guide))
}

// Nor this one, which gives the secret ruling again.
fn repeating() -> calls.ExportCall<Int> {
  Server.repeats.record(1, rulings.Decision {
    edition: 1,
    title: "Another account",
    details: "",
    level_ids: rated("1111").values(),
    response_id: 106,
    reason: none,
  })
}

test "no request breaks a rule or crashes" (seed: request_search.Seed) with scenarios {
  set_time_limit(5m)
  request_search.run(play, seed, set_up_users)
}

// A route that's added later has to refuse moderators too, unless it's listed after `except`.
const only_for_administrators = """
  /_calls/* except /_calls/account/* /_calls/reset/* /_calls/session /_calls/sign_out
  /_calls/editions/current /_calls/book/search /_calls/book/overview /_calls/cases/one
  /_calls/cases/counts /_calls/guidance/for_report /_calls/related/to_case
  /_calls/review_queue/oldest /_calls/rulings/record /_calls/reviews/add_note /_calls/reviews/ask
  /_calls/disagreements/most /_calls/repeats/offer /_calls/repeats/record
  """

const only_for_the_team = """
  /_calls/* except /_calls/account/join /_calls/account/sign_in /_calls/reset/* /_calls/session
  /_calls/sign_out
  """

// This is called for each of two moderators, on one server.
fn set_up_users(name: Str) -> Customer {
  (moderator, admin) = (joined(name), signed_in("admin"))
  revise(admin, it => { it = suggested_guide })
  (signed_out, (disabled, disabled_id)) = (joined("old-{name}"), invited("left-{name}"))
  expect signed_out.post("/_calls/sign_out", "").status() == 204
  _ = admin.send(Server.people.set_disabled(disabled_id, true))
  add_cases(admin, moderator, name)
  Customer {
    people: [copy moderator],
    staff: [admin],
    staff_only: [
      "/_calls/people/*", "/_calls/editions/to_edit", "/_calls/editions/publish",
      "/_calls/reviews/uphold", "/_calls/reviews/overturn", "/_calls/reviews/mark_exception",
      "/_calls/reviews/make_precedent",
    ],
    refused: [
      (moderator, only_for_administrators),
      (signed_out, only_for_the_team),
      (disabled, only_for_the_team),
    ],
  }
}

// Leaves a case that's in review, one that's overturned, one that has been ruled on again, a repeat
// and an exception. The test may have recorded rulings of its own first, so each has a reason.
fn add_cases(admin: TestClient, moderator: TestClient, name: Str) {
  title = Title.of("A report by {name}") else never
  reason = Statement.of("A reason of {name}'s")
  first = moderator.send(requests.ruling("1111", "Warning", title, reason))
  overturned(admin, first)
  _ = moderator.send(requests.ruling("1111", "Post removed", title, reason, replaces: first))
  asked = moderator.send(requests.ruling("1111", "Post removed", title, reason))
  if moderator.send(Server.cases.one(asked)).summary.status is :standing {
    moderator.send(Server.reviews.ask(asked, "Please look at this."))
  }

  _ = moderator.send(same_again(moderator, asked, reason))
  overturned(admin, moderator.send(requests.ruling("0000", "Ban", title, reason)))
  exception =
    moderator.send(requests.ruling("0000", "Warning", title, reason, last_named_exception: 0))
  for action in [cases.Action.mark_exception, :make_precedent, :mark_exception] {
    admin.send(call_for(admin, action, exception))
  }
}
