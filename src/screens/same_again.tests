// Giving a case's ruling again from its screen.
import test_tabs { BrowserTab, css }
import server/scenarios { wait }
import ../../share/guide { Factor, Level }
import ../cases { Case }
import ../helpers/books { orderly_book }
import ../helpers/ratings { rated }
import ../helpers/requests { marked, overturned, revise, ruling }
import ../helpers/screens {
  begin_repeat, fill_in, is_on_device, range_on, repeat_button, title_field,
}
import ../main { play }
import ../reviews

with scenarios, test_tabs

fn shown(tab: BrowserTab) -> List<Text> { tab.texts(css("form .ratings > div, .response")) }

test "the new case has the ratings and the response, in its own moderator's name, and nothing else of the old" {
  play(() => {
    team = orderly_book()
    team.bo.send(Server.reviews.add_note(2, "They apologized."))
    (before, tab) = (team.case(2), begin_repeat(team.bo, 2))
    expect shown(tab)
      == ["Harm Hurtful", "Intent Unknown", "History Unknown", "Targeting Unknown", "Post removed"]
    expect tab.value("Details") == "" and not tab.is_visible("Reason")
    tab.click(repeat_button)

    saved = team.case(5)
    expect (saved.summary.title, saved.summary.moderator) == ("Second account", "Bo")
    expect saved.ratings == rated("1???") and saved.summary.response == "Post removed"
    expect saved.summary.fit is :consistent and saved.summary.status is :standing
    expect saved.details == "" and saved.reason is none and saved.remarks.is_empty()
    expect team.case(2) == before

    expect tab.address() == "/cases/2" and tab.is_visible("Recorded “Second account” as case 5.")
    expect tab.value(title_field) == "" and tab.is_focused(title_field)
    tab.click("case 5")
    expect tab.texts(css("h1")) == ["Second account"] and tab.is_visible("Same again")
  })
}

test "several are recorded without leaving the screen, and a double click makes one" {
  play(() => {
    team = orderly_book()
    tab = begin_repeat(team.ann, 2)
    tab.click(repeat_button)
    tab.type(title_field, "Third account")
    tab.type("Details", "In the help channel.")
    tab.click(repeat_button)
    tab.type(title_field, "Fourth account")
    tab.double_click(repeat_button)
    wait(5s)
    expect team.total() == 7 and tab.count(css(".field-error, .form-error")) == 0
    expect tab.is_visible("Recorded “Fourth account” as case 7.")
    expect [5, 6, 7].map(it => (team.case(it).summary.title, team.case(it).details))
      == [("Second account", ""), ("Third account", "In the help channel."), ("Fourth account", "")]

    tab.click("New ruling")
    tab.click("Harm: Hurtful")
    expect tab.texts(css(".group-same h3")) == ["Rated the same (4)"]
  })
}

test "a title or details that the form would refuse are refused, and the typing stays" {
  play(() => {
    team = orderly_book()
    tab = begin_repeat(team.ann, 2)
    tab.type("Details", "In the help channel.")
    for title in ["", "…", "x".repeat(121)] {
      tab.type(title_field, title)
      tab.click(repeat_button)
      expect tab.count(css(".field-error")) == 1 and team.total() == 4
      expect tab.value(title_field) == title and tab.value("Details") == "In the help channel."
    }

    tab.type(title_field, "x".repeat(120))
    tab.type("Details", "")
    tab.paste("Details", "x".repeat(5001))
    tab.click(repeat_button)
    expect tab.is_visible("Keep the details to 5,000 characters.") and team.total() == 4
    tab.press_in("Details", "backspace")
    tab.click(repeat_button)
    expect team.case(5).details.size == 5000
  })
}

test "a repeat of an upheld exception is neither, and has its own fit" {
  play(() => {
    team = orderly_book()
    team.record_the_child()
    marked(team.admin, 5)
    tab = begin_repeat(team.ann, 5)
    expect tab.is_visible(
      "A case that was no worse got more. You may go ahead, and it will go for review."
    )
    expect not tab.is_visible("Reason")
    tab.click(repeat_button)
    (original, saved) = (team.case(5).summary, team.case(6).summary)
    expect saved.fit is :milder and saved.status is :in_review and not saved.is_exception
    expect original.status is :upheld and original.is_exception
  })
}

test "a repeat outlasts its original's overturning, and can itself be given again" {
  play(() => {
    team = orderly_book()
    begin_repeat(team.ann, 4).click(repeat_button)
    overturned(team.admin, 4)
    expect team.case(5).summary.status is :standing
    begin_repeat(team.bo, 5).click(repeat_button)
    saved = team.case(6)
    expect saved.summary.fit is :consistent and saved.summary.status is :standing
    expect saved.reason is none
    expect saved.range.floor?.case_number == 5 and saved.range.ceiling?.case_number == 5
  })
}

test "a repeat of an exception sets ranges until it's marked too" {
  play(() => {
    team = orderly_book()
    team.record_the_child()
    marked(team.admin, 5)
    form = team.bo.open_tab("/")
    fill_in(form)
    expect range_on(form) == "Post removed"

    begin_repeat(team.ann, 5).click(repeat_button)
    wait(1s)
    expect team.case(6).summary.fit is :milder and team.case(6).summary.status is :in_review
    expect range_on(form) == "Earlier rulings disagree"
    expect form.texts(css(".range li a")) == ["Case 2", "Case 6"]
    marked(team.admin, 6)
    wait(1s)
    expect range_on(form) == "Post removed"
  })
}

test "she's told once of an overturning, even while her ruling is on its way, and nothing is saved" {
  play(() => {
    team = orderly_book()
    tab = begin_repeat(team.ann, 3)
    if each(false, true) {
      tab.set_network(:late_request(2s))
      tab.click(repeat_button)
    }

    overturned(team.admin, 3)
    wait(10s)
    tab.set_network(:ok)
    expect tab.texts(css("[role=alert]")) == [
      "Case 3 has been overturned, so its ruling can't be given again. What you've typed here isn't recorded.",
    ]
    expect team.total() == 4 and tab.value(title_field) == "Second account"
    expect not tab.is_visible(repeat_button)
    tab.click("Close")
    expect tab.is_visible("Rule on it again") and not tab.is_visible("Same again")
  })
}

test "it isn't offered while the response is retired, and an open one says so" {
  play(() => {
    team = orderly_book()
    (open, closed) = (begin_repeat(team.ann, 2), team.bo.open_tab("/cases/2"))
    revise(team.admin, it => { it.ladder[1].is_retired = true })
    wait(1s)
    expect not closed.is_visible("Same again") and not open.is_visible(repeat_button)
    expect open.has_text(css("[role=alert]"), "“Post removed” has been retired")

    revise(team.admin, it => { it.ladder[1].is_retired = false })
    wait(1s)
    expect closed.is_visible("Same again")
    open.click(repeat_button)
    expect open.screen().contains("The guide has changed") and team.total() == 4
    open.click(repeat_button)
    expect team.case(5).summary.title == "Second account"
  })
}

test "a retired factor is left out, and a new one is unknown, even if they change while it's open" {
  play(() => {
    team = orderly_book()
    _ = team.bo.send(ruling("12??", "Post removed"))
    early = if each(false, true) { some(begin_repeat(team.ann, 5)) } else { none }
    revise(team.admin, it => {
      it.factors[1].is_retired = true
      levels: List<Level> = [Level { id: 51, name: "A few" }, Level { id: 52, name: "Everyone" }]
      it.factors.push(Factor { id: 50, name: "Reach", levels })
    })

    wait(1s)
    if early is some(open) { open.click(repeat_button) }
    tab = early else begin_repeat(team.ann, 5)
    expect team.total() == 5
    expect shown(tab)
      == ["Harm Hurtful", "History Unknown", "Targeting Unknown", "Reach Unknown", "Post removed"]
    tab.click(repeat_button)
    saved = team.case(6)
    expect saved.edition == 2 and saved.ratings == rated("1???")
    expect saved.summary.response == "Post removed" and saved.summary.fit is :consistent
  })
}

type Timing = before_typing | after_typing | on_its_way

test "a new edition stops her once, whenever it comes after the opening, and not for the next one" {
  play(() => {
    (team, timing) = (orderly_book(), each(Timing.all))
    tab = begin_repeat(team.ann, 2, if timing is :before_typing { "" } else { "Second account" })
    if timing is :on_its_way {
      tab.set_network(:late_request(2s))
      tab.click(repeat_button)
    }

    revise(team.admin, it => { it.ladder[1].name = "Post hidden" })
    wait(10s)
    tab.set_network(:ok)
    if timing is :before_typing { tab.type(title_field, "Second account") }
    if timing is not :on_its_way { tab.click(repeat_button) }
    expect tab.screen().contains("The guide has changed") and team.total() == 4
    expect shown(tab).last() == "Post hidden"

    tab.click(repeat_button)
    expect team.case(5).summary.response == "Post hidden"
    tab.type(title_field, "Third account")
    tab.click(repeat_button)
    expect team.total() == 6
  })
}

test "a half-written ruling under New ruling is left alone" {
  play(() => {
    team = orderly_book()
    tab = team.ann.open_tab("/")
    tab.type(title_field, "A longer story")
    tab.click("Harm: Frightening")
    tab.visit("/cases/1")
    tab.click("Same again")
    expect tab.value(title_field) == ""
    tab.type(title_field, "Second account")
    tab.click(repeat_button)
    expect team.case(5).ratings == rated("0???") and team.case(5).summary.response == "Warning"

    tab.click("Close")
    tab.click("New ruling")
    expect tab.value(title_field) == "A longer story" and tab.is_checked("Harm: Frightening")
  })
}

type Meanwhile = nothing | new_edition | milder_case

test "her typing is back after a reload, and she's still stopped for what happened meanwhile" {
  play(() => {
    (team, meanwhile) = (orderly_book(), each(Meanwhile.all))
    tab = begin_repeat(team.ann, 2)
    wait(5s)
    match meanwhile {
      :nothing => {}
      :new_edition => revise(team.admin, it => { it.ladder[1].name = "Post hidden" })
      :milder_case => team.record_the_child()
    }

    tab.reload()
    if meanwhile is not :nothing {
      tab.click("Continue here")
      if meanwhile is :milder_case { tab.type("Reason", "Part of a raid.") }
      before = team.total()
      tab.click(repeat_button)
      expect team.total() == before and tab.screen().contains("you began this")
    }

    tab.click(repeat_button)
    expect team.case(team.total()).summary.title == "Second account"
  })
}

test "her typing leaves the device when she closes it, or signs out" {
  play(() => {
    tab = begin_repeat(orderly_book().ann, 2)
    wait(5s)
    expect is_on_device(tab, "Second account")
    tab.click(each("Close", "Sign out"))
    wait(5s)
    expect not is_on_device(tab, "Second account")
  })
}

test "one whose reply was lost is saved once, and isn't offered again after a reload" {
  play(() => {
    team = orderly_book()
    tab = begin_repeat(team.ann, 2)
    tab.set_network(:lost_reply(1))
    tab.click(repeat_button)
    if each(false, true) { tab.reload() }
    wait(45s)
    expect tab.value(title_field) == "" and team.total() == 5
  })
}
