// What the team does to the guide and the cases, by the calls that the page would make. A helper
// that returns an `ExportCall` leaves it to the test to send.
import calls { Edit, ExportCall, Seen }
import server/scenarios { TestClient }
import ../../share/guide { Guide }
import ../../share/suggested { suggested_guide }
import ../../share/writing { Details, Statement, Title }
import ../cases { Action, Case }
import ../editions
import ../repeats
import ../reviews { Reading }
import ../rulings { Decision }
import ./accounts { signed_in }
import ./ratings { rated }

// ## The guide

// Publishes the suggested guide, and returns the administrator.
pub fn admin_with_guide() -> TestClient {
  admin = signed_in("admin")
  _ = admin.send(Server.editions.publish(Edit.of(Guide {}, suggested_guide)))
  admin
}

// Publishes an edit of the guide that's in force.
pub fn revise(admin: TestClient, make_edit: fn(edit Guide)) {
  in_force = admin.send(Server.editions.current()).guide
  var edited = copy in_force
  make_edit(edit edited)
  _ = admin.send(Server.editions.publish(Edit.of(in_force, edited)))
}

// ## Rulings

// The call that records a ruling under the suggested guide. `places` is as for `rated`.
pub fn ruling(
  places: Str,
  response: Str,
  title: Title = "A report",
  reason: Statement? = none,
  edition: Int = 1,
  replaces: Int? = none,
  details: Details = "",
  last_known_case: Int? = Int.max_value(),
  last_named_exception: Int? = none,
) -> ExportCall<Int> {
  response_id = suggested_guide.ladder.first_where(it => it.name == response)?.id else -1
  level_ids = rated(places).values()
  decision = Decision {
    edition,
    last_known_case,
    last_named_exception,
    title,
    details,
    level_ids,
    response_id,
    reason,
  }

  Server.rulings.record(replaces, decision)
}

// What the page would send for a case, if "Same again" were opened now.
pub fn as_offered(reader: TestClient, number: Int, reason: Statement? = none) -> Decision {
  shown = reader.send(Server.repeats.offer(number))
  Decision {
    edition: shown.edition,
    last_known_case: shown.case_count,
    title: "Another account",
    details: "",
    level_ids: shown.ratings.values(),
    response_id: shown.response.id,
    reason,
  }
}

pub fn same_again(reader: TestClient, number: Int, reason: Statement? = none) -> ExportCall<Int> {
  Server.repeats.record(number, as_offered(reader, number, reason))
}

pub fn read_case(reader: TestClient, number: Int) -> Case { reader.send(Server.cases.one(number)) }

pub fn count_cases(reader: TestClient) -> Int { reader.send(Server.cases.counts()).total }

// ## Reviews

pub fn reading(reader: TestClient, number: Int) -> Seen<Reading> {
  Seen.of(Reading { number, remark_count: read_case(reader, number).remark_count })
}

pub fn overturned(admin: TestClient, number: Int) {
  admin.send(Server.reviews.overturn(reading(admin, number), "This was too lenient."))
}

pub fn marked(admin: TestClient, number: Int, explanation: Statement = "A special case.") {
  admin.send(Server.reviews.mark_exception(reading(admin, number), explanation))
}

pub fn call_for(admin: TestClient, action: Action, number: Int) -> ExportCall<()> {
  match action {
    :note => Server.reviews.add_note(number, "A note.")
    :ask_for_review => Server.reviews.ask(number, "Please look.")
    :uphold => Server.reviews.uphold(reading(admin, number), none)
    :overturn => Server.reviews.overturn(reading(admin, number), "Wrong.")
    :mark_exception => Server.reviews.mark_exception(reading(admin, number), "A special case.")
    :make_precedent => Server.reviews.make_precedent(reading(admin, number), "Not so special.")
  }
}
