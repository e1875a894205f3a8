// What an exception does to later rulings: it sets no range, and still calls for a reason.
import test_tabs { css }
import server/scenarios { wait }
import ../cases
import ../helpers/books { Team, orderly_book }
import ../helpers/requests { admin_with_guide, call_for, marked, overturned, revise, ruling }
import ../helpers/screens { decide, fill_in, messages_on, record, respond }
import ../main { play }

with scenarios, test_tabs

fn with_the_child_as_an_exception() -> Team {
  team = orderly_book()
  team.record_the_child()
  marked(team.admin, 5, "A child")
  team
}

test "marking the bot upholds it, mends the range, and lists it apart" {
  play(() => {
    team = orderly_book()
    team.record_the_bot()
    tab = team.ann.open_tab("/")
    fill_in(tab)
    book = team.bo.open_tab("/cases")
    expect tab.texts(css(".range strong")) == ["Earlier rulings disagree"]
    figures: List<Text> = ["4", "1", "0", "0"]
    expect book.texts(css(".stats dd")) == figures

    office = team.admin.open_tab("/cases/5")
    decide(office, "Mark as an exception", "A bot, not a member")
    wait(1s)
    expect office.texts(css(".status")) == ["Upheld"] and not office.is_visible("Related cases")
    office.visit("/review")
    expect office.is_visible("Nothing is waiting") and book.texts(css(".stats dd")) == figures

    expect tab.texts(css(".range strong")) == ["Post removed"]
    expect tab.texts(css(".ladder li"))[5] == "Ban Needs a reason"
    expect tab.texts(css("[class^=group] h3")) == [
      "Worse than this one (2)",
      "Rated the same (1)",
      "Milder than this one (1)",
      "Exceptions, which set no range (1)",
    ]
    expect tab.texts(css(".group-exceptions summary"))
      == ["The bot Case 5 · Bo · Mar 1, 2027 Milder than this one Admin: A bot, not a member Ban"]
    respond(tab, "Post removed")
    expect record(tab) == "Stands, Post removed In range"
    expect tab.count(css(".objection")) == 0
  })
}

test "a response in range that's harsher than an exception needs a reason, and then stands" {
  play(() => {
    team = with_the_child_as_an_exception()
    tab = team.ann.open_tab("/")
    fill_in(tab)
    expect tab.texts(css(".range strong")) == ["Post removed"]
    expect tab.texts(css(".zone"))
      == ["Milder", "In range Needs a reason"] + List.filled(4, Text("Needs a reason"))

    tab.click("Post removed")
    expect tab.has_text(css("aside"), "Reason (required)")
    expect tab.texts(css("aside .alert")) == [
      "Case 5, an exception, was at least as bad, and got “Warning”. Say what makes this one different. It won't go for review.",
    ]
    tab.click("Record the ruling")
    expect messages_on(tab) == [
      "Case 5, an exception, was at least as bad, and got “Warning”. Write why this one calls for more, or choose a milder response. As it is, it won't go for review.",
    ]
    respond(tab, "Post removed", "An adult.")
    expect record(tab) == "Stands, Post removed In range"

    // The saved case goes on naming it, in the words of the time.
    for _ in 0..2 {
      expect tab.texts(css(".objection")) == [
        "This needed a reason, since case 5, then an exception, was at least as bad, and got “Warning”.",
      ]
      revise(team.admin, it => it.ladder.reverse())
      if team.bo.send(Server.cases.one(5)).summary.is_exception { overturned(team.admin, 5) }
      wait(1s)
    }
  })
}

test "a response outside the range is judged by the range, whatever an exception got" {
  play(() => {
    tab = with_the_child_as_an_exception().ann.open_tab("/")
    fill_in(tab)
    if each(true, false) {
      respond(tab, "One-day mute")
      expect record(tab).starts_with("Case 2 was at least as bad")
      respond(tab, "One-day mute", "An adult.")
      expect record(tab) == "In review, One-day mute Harsher"
    } else {
      respond(tab, "Warning")
      expect record(tab) == "In review, Warning Milder"
    }

    expect tab.count(css(".objection")) == 0
  })
}

test "overturning an exception lifts the need for a reason" {
  play(() => {
    team = with_the_child_as_an_exception()
    tab = team.ann.open_tab("/")
    fill_in(tab)
    overturned(team.admin, 5)
    wait(1s)
    expect tab.count(css(".needs-reason, .group-exceptions")) == 0
    respond(tab, "Post removed")
    expect record(tab) == "Stands, Post removed In range"
  })
}

test "a ruling that an exception needs a reason for can go for review on other grounds" {
  play(() => {
    team = with_the_child_as_an_exception()
    tab = team.ann.open_tab("/")
    fill_in(tab)
    is_replacement = each(false, true)
    if is_replacement {
      overturned(team.admin, 2)
      tab.visit("/cases/2/again")
    } else {
      tab.click("Harm: Frightening")
    }

    tab.click("Post removed")
    expect tab.texts(css(".chosen .zone"))
      == [if is_replacement { "In range Needs a reason" } else { "Milder Needs a reason" }]
    expect tab.has_text(css("aside .warning"), "will go for review")
    respond(tab, "Post removed")
    expect record(tab).contains("it will go for review")
    expect tab.count(css("aside .warning")) == 0
    respond(tab, "Post removed", "An adult.")
    expect record(tab).starts_with("In review")
    expect tab.has_text(css(".objection"), "case 5")
  })
}

test "saved cases keep their range, and a new one goes by how things stand as it's saved" {
  play(() => {
    team = orderly_book()
    team.record_the_bot()
    sixth = team.ann.open_tab("/")
    fill_in(sixth, "Post removed")
    expect record(sixth) == "In review, Post removed Milder"
    marked(team.admin, 5)
    sixth.reload()
    expect sixth.texts(css(".verdict, .status")) == ["In review", "Post removed Milder"]
    expect sixth.texts(css(".range li"))[0] == "Case 5 was no worse, and got “Ban”."

    seventh = team.ann.open_tab("/")
    fill_in(seventh)
    seventh.click("Post removed")
    team.admin.send(call_for(team.admin, :make_precedent, 5))
    respond(seventh, "Post removed")
    expect record(seventh) == "In review, Post removed Milder"
    expect seventh.address() == "/cases/7"

    fifth = team.ann.open_tab("/cases/5")
    expect fifth.texts(css(".status")) == ["Upheld"]
    expect fifth.texts(css(".remarks .written")) == ["A special case.", "Not so special."]
  })
}

test "if only an exception is comparable, the form and the saved case say so" {
  play(() => {
    admin = admin_with_guide()
    marked(admin, admin.send(ruling("1???", "Ban")))
    expect admin.open_tab("/cases/1").texts(css(".status")) == ["Stands"]
    tab = admin.open_tab("/")
    fill_in(tab)
    no_range = "No range The only comparable case was marked as an exception."
    expect tab.texts(css(".range")) == [no_range]
    expect tab.is_visible(
      "The only comparable case is an exception, so your ruling will set the precedent."
    )
    respond(tab, "Warning")
    expect record(tab) == "Stands, Warning First of its kind"
    expect tab.texts(css(".range")) == [no_range]
  })
}

test "many exceptions are listed in parts, beginning with the one that the form would name" {
  play(() => {
    admin = admin_with_guide()
    for (places, response) in [
      ("2???", "Post removed"), ("1???", "Post removed"), ("3???", "Ban"), ("0???", "Warning"),
      ("01??", "Warning"), ("1???", "One-day mute"),
    ] {
      marked(admin, admin.send(ruling(places, response, reason: "Because.")))
    }

    tab = admin.open_tab("/")
    fill_in(tab)
    expect tab.is_visible("Exceptions, which set no range (5)")
    expect tab.has_text(css(".range"), "The only comparable cases were marked as exceptions.")
    expect tab.count(css(".group-exceptions details")) == 4
    tab.click("Show more cases")
    expect tab.texts(css(".group-exceptions small", showing: "Case"))
      == [2, 1, 6, 3, 4].map(it => "Case {it} · Admin · Mar 1, 2027")
    respond(tab, "Ban")
    expect record(tab).starts_with("Case 2, an exception,")
  })
}
