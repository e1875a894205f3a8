import server/access_test { Customer }
import server/scenarios { anonymous }
import server/two_worlds
import ./account { joined, signed_in }
import ./editions { revise }
import ../share/suggested { suggested_guide }
import ./main { play }
import ./people { invited }
import ./reviews
import ./rulings

// The whole team shares one book, so this tests the roles. It finds each export by itself.
test "each route refuses those who may not use it" with scenarios {
  set_time_limit(5m)
  access_test.run(play, set_up_users, [:shared("/*")])
}

// This plays a scene twice, changing only a secret, and fails if any route then sends an outsider
// something different.
test "only an administrator can tell what a member's email address is" with scenarios {
  set_time_limit(5m)
  two_worlds.run(play, worlds => {
    (admin, (bo, _)) = (signed_in("admin"), invited("bo"))
    _ = worlds.secretly_either(
      owner: admin,
      outsiders: [bo, anonymous()],
      () => admin.post_call(Server.people.invite("Ann", "ann@example.com", :moderator)),
      () => admin.post_call(Server.people.invite("Ann", "amy@example.com", :moderator)),
    )
  })
}

// A route that's added later has to refuse moderators too, unless it's listed after `except`.
const only_for_administrators = """
  /_calls/* except /_calls/account/* /_calls/reset/* /_calls/session /_calls/sign_out
  /_calls/editions/current /_calls/cases/* /_calls/guidance/* /_calls/rulings/record
  /_calls/book/* /_calls/related/* /_calls/review_queue/* /_calls/reviews/add_note /_calls/reviews/ask
  """

const only_for_the_team = """
  /_calls/* except /_calls/account/join /_calls/account/sign_in /_calls/reset/* /_calls/session
  /_calls/sign_out
  """

// This is called for each of two moderators, on one server.
fn set_up_users(name: Str) -> Customer {
  (moderator, admin) = (joined(name), signed_in("admin"))
  revise(admin, it => { it = suggested_guide })
  (signed_out, (disabled, disabled_id)) = (joined("old-{name}"), invited("left-{name}"))
  expect signed_out.post("/_calls/sign_out", "").status() == 204
  admin.send(Server.people.set_disabled(disabled_id, true))
  number = moderator.send(rulings.ruling("1111", "Warning", "A report by {name}"))
  moderator.send(Server.reviews.ask(number, "A doubt of {name}'s"))
  Customer {
    people: [copy moderator],
    staff: [admin],
    staff_only: [
      "/_calls/people/*", "/_calls/editions/to_edit", "/_calls/editions/publish",
      "/_calls/reviews/uphold", "/_calls/reviews/overturn",
    ],
    refused: [
      (moderator, only_for_administrators),
      (signed_out, only_for_the_team),
      (disabled, only_for_the_team),
    ],
  }
}
