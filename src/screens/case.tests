import test_tabs { BrowserTab, css }
import time
import server/scenarios { wait }
import ../../share/writing { Statement }
import ../cases
import ../helpers/books { orderly_book, sample_book }
import ../helpers/requests { admin_with_guide, overturned, revise, ruling }
import ../main { play }
import ../reviews

with scenarios, test_tabs

test "a case shows its ratings, its reason, and where it fell in the range" {
  play(() => {
    team = sample_book()
    _ = team.bo.send(ruling("11?1", "Ban", "Slurs in chat", reason: "A third account this week."))
    tab = team.ann.open_tab("/cases/7")
    expect tab.texts(css("h1")) == ["Slurs in chat"]
    expect tab.has_text(css("main > header"), "Case 7, ruled by Bo on Mar 2, 2027")
    expect tab.texts(css(".ratings > div"))
      == ["Harm Hurtful", "Intent Careless", "History Unknown", "Targeting A person"]
    expect [1, 2, 3, 4].map(it => tab.count(css(".ratings > :nth-child({it}) .filled")))
      == [2, 2, 0, 2]
    expect tab.texts(css(".verdict")) == ["Ban Harsher"]
    expect tab.texts(css(".reason")) == ["Bo's reason A third account this week."]
    expect tab.texts(css(".ladder .fit-consistent")) == ["Post removed In range"]
    expect tab.texts(css(".ladder .chosen")) == ["Ban Harsher"]
    expect tab.texts(css(".range li")) == ["Case 2 was rated the same, and got “Post removed”."]
  })
}

test "a case keeps the words and the range that its moderator saw" {
  play(() => {
    team = sample_book()
    revise(team.admin, it => {
      it.ladder[3].name = "Two-week suspension"
      it.factors[0].levels[2].name = "Alarming"
      it.ladder.reverse()
    })

    tab = team.ann.open_tab("/cases/5")
    expect tab.texts(css(".verdict")) == ["One-week suspension In range"]
    expect tab.is_visible("Frightening") and tab.is_visible("One-day mute to Ban")
    expect tab.has_text(css("aside"), "edition 1 of the guide")
  })
}

test "an address with no case says so" {
  play(() => {
    expect sample_book().ann.open_tab("/cases/7").is_visible("There's no case with that number.")
  })
}

test "a moderator asks for a review, and the administrator upholds the ruling" {
  play(() => {
    team = sample_book()
    (bo, admin) = (team.bo.open_tab("/cases/3"), team.admin.open_tab("/cases/3"))
    expect bo.texts(css("form button")) == ["Add a note", "Ask for a review"]
    bo.click("Ask for a review")
    expect bo.is_visible("Say what should be looked at.")
    bo.type("Your note or reason", "This seems mild.")
    bo.click("Ask for a review")
    expect bo.texts(css(".status")) == ["In review"] and bo.value("Your note or reason") == ""

    wait(1s)
    admin.type("Your note or reason", "It's in range.")
    admin.click("Uphold")
    wait(1s)
    expect bo.texts(css(".status")) == ["Upheld"]
    expect bo.texts(css(".remarks .heading > span"))
      == ["Bo asked for a review", "Admin upheld the ruling"]
    expect bo.texts(css(".remarks .written")) == ["This seems mild.", "It's in range."]

    // The case was ruled on the day before.
    dates = team.bo.send(Server.cases.one(3)).remarks.map(remark => "{time.date(remark.at)}")
    expect dates == ["2027-03-02", "2027-03-02"]
  })
}

test "overturning takes a reason and a confirmation, and changes an open form's range" {
  play(() => {
    team = sample_book()
    (ann, admin) = (team.ann.open_tab("/"), team.admin.open_tab("/cases/1"))
    admin.click("Overturn")
    expect admin.is_visible("Say why you're overturning it.")
    admin.type("Your note or reason", "No rule was broken.")
    admin.click("Overturn")
    admin.click("Cancel")
    expect admin.texts(css(".status")) == ["Stands"]
      and ann.texts(css(".range strong")) == ["Warning"]

    admin.click("Overturn")
    admin.click("Overturn it")
    wait(1s)
    expect admin.texts(css(".status")) == ["Overturned"]
    expect admin.texts(css(".remarks .written")) == ["No rule was broken."]
    expect admin.texts(css("form button")) == ["Add a note"]
    expect ann.texts(css(".range strong")) == ["Post removed or milder"]
  })
}

test "a note that arrives while the administrator is deciding stops her once" {
  play(() => {
    team = sample_book()
    team.bo.send(Server.reviews.ask(3, "This seems mild."))
    admin = team.admin.open_tab("/cases/3")
    team.bo.send(Server.reviews.add_note(3, "They've done it again."))
    wait(1s)
    admin.click("Uphold")
    expect admin.texts(css(".status")) == ["In review"] and admin.has_text(css("body"), "changed")
    admin.click("Uphold")
    expect admin.texts(css(".status")) == ["Upheld"]
  })
}

test "an Uphold that came with a request for review is stopped only by a later note" {
  play(() => {
    (team, has_later_note) = (orderly_book(), each(false, true))
    admin = team.admin.open_tab("/cases/2")
    team.bo.send(Server.reviews.ask(2, "This seems mild."))
    wait(1s)
    if has_later_note {
      team.ann.send(Server.reviews.add_note(2, "They apologized."))
      wait(1s)
      admin.click("Uphold")
      expect team.case(2).summary.status is :in_review
    }

    admin.click("Uphold")
    expect team.case(2).summary.status is :upheld
  })
}

test "an overturned report is ruled on again, starting from what it said" {
  play(() => {
    team = sample_book()
    overturned(team.admin, 3)
    tab = team.bo.open_tab("/cases/3")
    tab.click("Rule on it again")
    expect tab.value("What was reported?") == "Insults after being asked to stop"
    expect tab.texts(css(".range strong")) == ["Post removed to One-week suspension"]
    tab.click("One-week suspension")
    tab.click("Record the ruling")
    expect tab.texts(css(".ratings dd")) == ["Hurtful", "Deliberate", "Once before", "A person"]
    tab.click("case 3")
    expect tab.is_visible("Ruled on again as case 7") and not tab.is_visible("Rule on it again")
  })
}

test "ruling again keeps the report's details" {
  play(() => {
    admin = admin_with_guide()
    overturned(admin, admin.send(ruling("1111", "Ban", details: "In the help channel.")))
    expect admin.open_tab("/cases/1/again").value("Details") == "In the help channel."
  })
}

fn listed(tab: BrowserTab, heading: Str) -> List<Text> {
  tab.texts(css("[aria-label^='{heading}'] small"))
}

test "a case lists the rulings that disagree with it, and those whose range it set" {
  play(() => {
    team = sample_book()
    _ = team.bo.send(ruling("1111", "One-month suspension", reason: "They run several accounts."))
    tab = team.ann.open_tab("/cases/7")
    expect listed(tab, "Rulings that disagree") == ["Case 5 · Ann", "Case 3 · Ann"]

    tab.visit("/cases/3")
    expect listed(tab, "Rulings that disagree") == ["Case 7 · Bo"]
    expect listed(tab, "Later rulings") == ["Case 7 · Bo", "Case 5 · Ann", "Case 4 · Bo"]

    overturned(team.admin, 7)
    wait(1s)
    expect listed(tab, "Rulings that disagree").is_empty()
    expect tab.is_visible("Later rulings whose range it set (2)")
    tab.visit("/cases/7")
    expect not tab.is_visible("Related cases")
  })
}

test "of many related cases, the newest five are listed" {
  play(() => {
    team = sample_book()
    for _ in 7..=13 { _ = team.bo.send(ruling("3222", "Warning")) }
    tab = team.ann.open_tab("/cases/4")
    expect listed(tab, "Rulings that disagree") == [13, 12, 11, 10, 9].map(it => "Case {it} · Bo")
    expect tab.is_visible("Rulings that disagree with this one (7)")
      and tab.is_visible("And 2 older.")
  })
}

test "a case with many notes shows the latest, and can still be overturned" {
  play(() => {
    admin = admin_with_guide()
    admin.send(Server.reviews.ask(admin.send(ruling("1111", "Ban")), "Too harsh."))
    notes = List.filled_by(60, at => "Note {at}")
    for note in notes {
      admin.send(Server.reviews.add_note(1, Statement.of(note) else never))
    }

    tab = admin.open_tab("/review")
    expect tab.texts(css(".queue blockquote")) == ["Too harsh."]

    tab.click("A report")
    expect tab.texts(css(".remarks .written")) == notes[10..]
    tab.type("Your note or reason", "Enough.")
    if each(true, false) {
      tab.click("Show earlier notes (11)")
      expect tab.texts(css(".remarks .written")) == ["Too harsh."] + notes
      expect not tab.screen().contains("Show earlier notes")
    }

    tab.click("Overturn")
    tab.click("Overturn it")
    expect tab.texts(css(".status")) == ["Overturned"]
  })
}
