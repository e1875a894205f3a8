// Nothing is ever deleted, so a screen that's sent all of something could be put out of use for
// good.
import test_tabs
import server/scenarios { TestClient }
import ../../share/writing { Statement, Title }
import ../cases
import ../helpers/requests { admin_with_guide, marked, ruling }
import ../main { play }
import ../reviews

with scenarios, test_tabs

// More than any screen lists at once.
const many = 60

// Adds cases that wait for review, and as many notes on the first. Each has words of its own,
// every other one is an exception, and the rest disagree.
fn write(admin: TestClient, from: Int) {
  for at in from..from + many {
    response = if at % 3 == 0 { "Ban" } else { "Warning" }
    number = admin.send(ruling("1111", response, Title.of("Title {at}.") else never, "Because."))
    if at % 2 == 1 { marked(admin, number) }
    if admin.send(Server.cases.one(number)).summary.status is not :in_review {
      admin.send(Server.reviews.ask(number, "Please look."))
    }

    admin.send(Server.reviews.add_note(1, Statement.of("Note {at}.") else never))
  }
}

// How many of those titles and notes each screen is sent, in a browser that has had no others.
fn sent_to_screens(admin: TestClient, round: Str) -> List<(Text, Int)> {
  words = List.filled_by(2 * many, at => at).flat_map(at => ["Title {at}.", "Note {at}."])
  var counts = List<(Text, Int)>()
  for path in [
    "/", "/cases", "/cases/1", "/cases/1/again", "/review", "/review/disagreements", "/guide",
    "/guide/edit",
  ] {
    tab = admin.open_tab(path, browser: "{round} at {path}")
    received = tab.received_text()
    tab.close()
    counts.push((path, words.count(word => received.contains(word))))
  }

  counts
}

test "no screen is sent more as cases and notes pile up" {
  set_time_limit(2m)
  play(() => {
    admin = admin_with_guide()
    write(admin, 0)
    at_first = sent_to_screens(admin, "first")
    expect at_first.any(it => it.1 > 0)
    write(admin, many)
    expect sent_to_screens(admin, "second") == at_first
  })
}
