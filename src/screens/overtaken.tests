// A ruling is stopped just once if it's harsher only because of cases that were saved after it was
// begun.
import test_tabs { BrowserTab, css }
import server/scenarios { wait }
import ../../share/writing { Statement }
import ../account { joined }
import ../cases
import ../editions { admin_with_guide }
import ../main { play }
import ../rulings { ruling }
import ../sample { Team }

with scenarios, test_tabs

// Case 1 is dangerous, and got a one-day mute.
fn book_of_one() -> Team {
  team = Team { admin: admin_with_guide(), ann: joined("Ann"), bo: joined("Bo") }
  _ = team.admin.send(ruling("3???", "One-day mute"))
  team
}

fn write(tab: BrowserTab, response: Str = "One-day mute", reason: Str = "Same as case 1") {
  tab.type("What was reported?", "Name-calling")
  tab.click("Harm: Hurtful")
  tab.click(response)
  tab.type("Reason", reason)
}

fn overtake(team: Team, places: Str = "2???", response: Str = "Post removed") {
  _ = team.bo.send(ruling(places, response))
  wait(1s)
}

// Returns why it was stopped, or else how it was saved.
fn record(tab: BrowserTab) -> Text {
  tab.click("Record the ruling")
  tab.texts(css(".field-error, .verdict, .status")).join(", ")
}

fn stop_for(number: Int, response: Str) -> Text {
  "Case {number} was saved after you began this. It was at least as bad, and got “{response}”. Check that your reason says why this one calls for more, and record it again."
}

const saved_as_harsher = "In review, One-day mute Harsher"

test "a reason that was written before a colleague's milder ruling has to be checked" {
  play(() => {
    team = book_of_one()
    tab = team.ann.open_tab("/")
    write(tab)
    overtake(team)
    expect record(tab) == stop_for(2, "Post removed")
    expect team.ann.send(Server.cases.counts()).total == 2
    expect record(tab) == saved_as_harsher and tab.address() == "/cases/3"
    expect tab.is_visible("Same as case 1")
  })
}

test "being refused for a missing reason counts as the stop" {
  play(() => {
    team = book_of_one()
    tab = team.ann.open_tab("/")
    write(tab, reason: "")
    overtake(team)
    expect record(tab).starts_with("Case 2 was at least as bad, and got “Post removed”. Write why")
    tab.type("Reason", "They were warned today.")
    expect record(tab) == saved_as_harsher
  })
}

test "a ruling that was already harsher, or that isn't harsher now, isn't stopped" {
  play(() => {
    (response, places, bos_response, expected) = each(
      ("Ban", "2???", "Post removed", "In review, Ban Harsher"),
      ("One-day mute", "0???", "Warning", "Stands, One-day mute In range"),
      ("Warning", "0???", "Post removed", "In review, Warning Milder"),
    )
    team = book_of_one()
    tab = team.ann.open_tab("/")
    write(tab, response)
    overtake(team, places, bos_response)
    expect record(tab) == expected
  })
}

test "a ruling that's begun after a colleague's isn't stopped, even on a screen that was open" {
  play(() => {
    team = book_of_one()
    tab = team.ann.open_tab("/")
    overtake(team)
    write(tab)
    expect record(tab) == saved_as_harsher
  })
}
