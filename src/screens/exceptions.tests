// Making and unmaking an exception, and where that shows.
import calls { ExportCall }
import test_tabs { css }
import server/scenarios { TestClient, kill, start, wait }
import ../cases
import ../helpers/books { orderly_book }
import ../helpers/requests { call_for, marked, overturned, reading, ruling }
import ../helpers/screens { decide }
import ../main { play }
import ../reviews

with scenarios, test_tabs

fn is_exception(reader: TestClient, number: Int) -> Bool {
  reader.send(Server.cases.one(number)).summary.is_exception
}

// The numbers that the case book's filter finds.
fn filtered(reader: TestClient) -> List<Text> {
  tab = reader.open_tab("/cases")
  tab.click("Only exceptions")
  tab.texts(css(".case-number"))
}

test "only an administrator marks an exception, with words, and having read the latest note" {
  play(() => {
    team = orderly_book()
    team.record_the_bot()
    expect team.ann.open_tab("/cases/5").texts(css("form button")) == ["Add a note"]
    expect team.ann.send(call_for(team.ann, :mark_exception, 5)) fails e and e.kind is :forbidden

    tab = team.admin.open_tab("/cases/5")
    decide(tab, "Mark as an exception", "")
    expect tab.is_visible("Say why it's an exception.")
    decide(tab, "Mark as an exception", "…")
    expect tab.has_text(css(".field-error"), "Write this in words")
    call = Server.reviews.mark_exception(reading(team.admin, 5), "WORDS")
    for words in ["", "…"] {
      body = call.body.replace("WORDS", words)
      expect team.admin.send(ExportCall { ..call, body }) fails e and e.kind is :invalid
    }

    team.bo.send(Server.reviews.add_note(5, "It's back."))
    wait(1s)
    decide(tab, "Mark as an exception", "A bot, not a member")
    expect tab.has_text(css("body"), "changed") and not is_exception(team.ann, 5)
    tab.click("Mark as an exception")
    expect tab.texts(css(".status")) == ["Upheld"]
    expect tab.texts(css(".exception .explanation")) == ["Admin: A bot, not a member"]

    expect marked(team.admin, 5) fails e and e.message == "This ruling is already an exception."
    expect team.admin.send(call_for(team.admin, :make_precedent, 4)) fails e
      and e.message == "This ruling isn't an exception."
    expect team.ann.send(call_for(team.ann, :make_precedent, 5)) fails e and e.kind is :forbidden
    expect team.ann.send(ruling("0???", "Warning", replaces: 5)) fails e
      and e.message.starts_with("Case 5 still stands")
  })
}

test "an exception lasts through a review and a restart, and ends when it's overturned" {
  play(() => {
    team = orderly_book()
    team.record_the_bot()
    marked(team.admin, 5)
    team.bo.send(Server.reviews.ask(5, "Was it really a bot?"))
    expect filtered(team.ann) == ["5"]
    expect team.ann.open_tab("/review").texts(css(".queue .outcome"))
      == ["Ban Exception Bo asked for a review"]
    expect team.ann.open_tab("/cases/5").has_text(css(".notice"), "still an exception")

    team.admin.send(call_for(team.admin, :uphold, 5))
    expect filtered(team.ann) == ["5"]
    kill()
    start([])
    expect filtered(team.ann) == ["5"]
    expect team.ann.open_tab("/cases").texts(css("tbody tr"))[..2] == [
      "5 The bot Ban Harsher Exception Upheld Bo Mar 1, 2027",
      "4 A report One-week suspension In range Stands Ann Mar 1, 2027",
    ]

    overturned(team.admin, 5)
    expect filtered(team.ann).is_empty()
    expect team.ann.open_tab("/cases/5").count(css(".exception")) == 0
    for call in [cases.Action.mark_exception, :make_precedent].map(
      it => call_for(team.admin, it, 5)
    ) {
      expect team.admin.send(call) fails e
        and e.message == "This ruling has already been overturned."
    }

    expect team.ann.send(ruling("0???", "Warning", replaces: 5)) == 6
    expect not is_exception(team.ann, 6)
  })
}

test "a case shows its latest explanation, however many notes follow, and keeps the earlier ones" {
  play(() => {
    team = orderly_book()
    tab = team.admin.open_tab("/cases/2")
    decide(tab, "Mark as an exception", "First thought")
    decide(tab, "Make it a precedent again", "")
    expect tab.is_visible("Say why it should be a precedent again.")
    decide(tab, "Make it a precedent again", "Second thought")
    expect tab.count(css(".exception")) == 0
    decide(tab, "Mark as an exception", "Third thought")
    expect tab.texts(css(".status")) == ["Stands"]
    expect tab.texts(css(".remarks .heading > span, .remarks .written")) == [
      "Admin marked it as an exception", "First thought",
      "Admin made it a precedent again", "Second thought",
      "Admin marked it as an exception", "Third thought",
    ]

    team.bo.send(Server.reviews.add_note(2, "I agree."))
    tab.visit("/cases/2?remarks=1")
    expect tab.texts(css(".remarks .written")) == ["I agree."]
    expect tab.texts(css(".exception .explanation")) == ["Admin: Third thought"]
  })
}

test "the book's filter for exceptions works with the others, and can be taken off" {
  play(() => {
    team = orderly_book()
    for number in [1, 3] { marked(team.admin, number) }
    for number in [3, 4] { team.bo.send(call_for(team.bo, :ask_for_review, number)) }
    tab = team.ann.open_tab("/cases?filter=status:in_review")
    tab.click("Only exceptions")
    tab.reload()
    expect tab.texts(css(".case-number")) == ["3"] and tab.is_checked("Only exceptions")
    tab.click("Only exceptions")
    expect tab.texts(css(".case-number")) == ["4", "3"]
  })
}
