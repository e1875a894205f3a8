import test_tabs { css }
import server/scenarios { wait }
import ../cases
import ../helpers/accounts { sign_in_by_form }
import ../helpers/books { orderly_book, sample_book }
import ../helpers/requests { admin_with_guide, overturned, revise, ruling }
import ../helpers/screens { fill_in, is_on_device, messages_on, range_on, record }
import ../main { play }

with scenarios, test_tabs

test "a moderator rates a report, sees the range, and records a ruling in it" {
  play(() => {
    tab = sample_book().ann.open_tab("/")
    fill_in(tab, places: "1111")
    tab.type("Details", "In the help channel.")
    expect range_on(tab) == "Post removed to One-day mute"
    expect tab.texts(css(".range li")) == [
      "Case 2 was no worse, and got “Post removed”.",
      "Case 3 was at least as bad, and got “One-day mute”.",
    ]
    expect tab.texts(css(".ladder li")) == [
      "Warning 1 milder case Milder",
      "Post removed 1 milder case In range",
      "One-day mute 1 worse case In range",
      "One-week suspension 1 worse case Needs a reason",
      "One-month suspension Needs a reason",
      "Ban 1 worse case Needs a reason",
    ]

    tab.click("One-day mute")
    tab.click("Record the ruling")
    expect tab.address() == "/cases/7" and tab.is_visible("In the help channel.")
    expect tab.texts(css(".verdict")) == ["One-day mute In range"]
    tab.click("New ruling")
    expect tab.value("What was reported?") == "" and tab.is_checked("Harm: Unknown")
  })
}

test "the range is put in words, whichever ends it has" {
  play(() => {
    admin = admin_with_guide()
    tab = admin.open_tab("/")
    expect range_on(tab) == "No comparable case"
    _ = admin.send(ruling("1000", "One-day mute"))
    wait(1s)
    expect range_on(tab) == "One-day mute or milder"
    tab.click("Harm: Hurtful")
    expect range_on(tab) == "One-day mute"
    tab.click("Harm: Frightening")
    expect range_on(tab) == "One-day mute or harsher"
    _ = admin.send(ruling("3000", "Warning"))
    wait(1s)
    expect range_on(tab) == "Earlier rulings disagree" and tab.count(css(".fit-consistent")) == 0
  })
}

test "an unknown factor counts as mildest, and says what finding out could change" {
  play(() => {
    tab = sample_book().ann.open_tab("/")
    fill_in(tab, places: "1111")
    tab.click("History: Unknown")
    expect range_on(tab) == "Post removed"
    expect tab.texts(css(".doubt"))
      == ["If History turns out to be “Repeatedly”: Post removed to Ban"]
  })
}

test "if finding out would leave earlier rulings disagreeing, the two responses are named" {
  play(() => {
    admin = admin_with_guide()
    _ = admin.send(ruling("32??", "Post removed"))
    _ = admin.send(ruling("02??", "Ban", reason: "Because."))
    is_split_already = each(false, true)
    if is_split_already {
      _ = admin.send(ruling("0???", "One-day mute", reason: "Because."))
    }

    tab = admin.open_tab("/")
    for level in ["Harm: Hurtful", "History: First time", "Targeting: Nobody"] { tab.click(level) }
    expect (range_on(tab) == "Earlier rulings disagree") == is_split_already
    expect tab.texts(css(".doubt")) == [
      "If Intent turns out to be “Deliberate”: Earlier rulings disagree, with “Ban” for a case that was no worse, and “Post removed” for one at least as bad.",
    ]
  })
}

test "a harsher ruling is recorded only once it has a reason" {
  play(() => {
    tab = sample_book().ann.open_tab("/")
    fill_in(tab, "Ban", places: "1111")
    expect tab.has_text(css("aside"), "Reason (required)")
    tab.click("Record the ruling")
    expect tab.has_text(css(".field-error"), "Case 3 was at least as bad")
    tab.type("Reason", "...")
    tab.click("Record the ruling")
    expect tab.has_text(css(".field-error"), "Write this in words")
    tab.type("Reason", "They were evading a ban.")
    tab.click("Record the ruling")
    expect tab.texts(css(".verdict")) == ["Ban Harsher"]
  })
}

test "one letter is a reason, and a question mark isn't" {
  play(() => {
    tab = orderly_book().ann.open_tab("/")
    fill_in(tab, "Ban", "?", places: "0???")
    expect record(tab) == "Write this in words, in up to 2,000 characters."
    tab.type("Reason", "x")
    expect record(tab) == "In review, Ban Harsher" and tab.address() == "/cases/5"
  })
}

test "a missing reason gets one message at a time, which is up to date and speaks of review" {
  play(() => {
    team = sample_book()
    tab = team.ann.open_tab("/")
    fill_in(tab, "Ban", places: "1111")
    warning: List<Text> = [
      "A case at least as bad got less. Say what makes this one different. It will go for review.",
    ]
    expect messages_on(tab) == warning
    for _ in 0..2 {
      tab.click("Record the ruling")
      wait(1s)
      expect messages_on(tab) == [
        "Case 3 was at least as bad, and got “One-day mute”. Write why this one calls for more, or choose a milder response. As it is, it will go for review.",
      ]
    }

    change =
      each("Reason", "One-month suspension", "Harm: Frightening", "colleague", "Harm: Dangerous")
    match change {
      "Reason" => tab.type("Reason", "They were evading a ban.")
      "colleague" => overturned(team.admin, 3)
      else => tab.click(change)
    }

    wait(1s)
    expect messages_on(tab) == if change == "Harm: Dangerous" { [] } else { warning }
  })
}

test "a milder ruling gets a warning, needs no reason, and goes for review" {
  play(() => {
    tab = sample_book().ann.open_tab("/")
    fill_in(tab, "Warning", places: "1111")
    expect tab.texts(css("aside .alert"))
      == ["A case that was no worse got more. You may go ahead, and it will go for review."]
    expect tab.has_text(css("aside"), "Reason (optional)")
    tab.click("Record the ruling")
    expect tab.texts(css(".verdict, .status")) == ["In review", "Warning Milder"]
  })
}

test "a colleague's ruling counts, even if it overtakes one that's already on its way" {
  play(() => {
    team = sample_book()
    tab = team.ann.open_tab("/")
    fill_in(tab, "One-day mute", places: "1111")
    tab.set_network(:late_request(2s))
    tab.click("Record the ruling")
    _ = team.bo.send(ruling("2111", "Post removed"))
    wait(5s)
    expect tab.has_text(css(".field-error"), "Case 7 was at least as bad, and got “Post removed”.")
    expect range_on(tab) == "Post removed" and tab.value("What was reported?") == "Name-calling"
    tab.click("Post removed")
    tab.click("Record the ruling")
    expect tab.address() == "/cases/8"
  })
}

test "a ruling is recorded once, whatever the network does" {
  play(() => {
    admin = admin_with_guide()
    tab = admin.open_tab("/")
    fill_in(tab, "Warning", places: "1111")
    tab.set_network(each(:lost_request(1), :lost_reply(1), :repeat(5s)))
    tab.click("Record the ruling")
    wait(45s)
    expect tab.address() == "/cases/1"
    expect admin.send(Server.cases.one(2)) fails e and e.kind is :not_found
  })
}

test "a half-written ruling is still there after a look at the guide, or a reload" {
  play(() => {
    tab = sample_book().ann.open_tab("/")
    fill_in(tab, "Ban", places: "1111")
    tab.type("Reason", "They were evading a ban.")
    if each(true, false) {
      tab.reload()
    } else {
      tab.click("Guide")
      tab.click("New ruling")
    }

    expect tab.value("What was reported?") == "Name-calling" and tab.is_checked("Harm: Hurtful")
    expect tab.is_checked("Ban") and tab.value("Reason") == "They were evading a ban."
    expect range_on(tab) == "Post removed to One-day mute"
  })
}

type Ending = record | clear | sign_out | sign_out_in_another_tab

test "a half-written ruling leaves the device when it's recorded or cleared, or at a sign-out" {
  play(() => {
    admin = admin_with_guide()
    tab = admin.open_tab("/")
    fill_in(tab, "Warning", places: "1111")
    wait(5s)
    expect is_on_device(tab, "Name-calling")

    ending = each(Ending.record, :clear, :sign_out, :sign_out_in_another_tab)
    match ending {
      :record => tab.click("Record the ruling")
      :clear => for button in ["Start over", "Clear it"] { tab.click(button) }
      :sign_out => tab.click("Sign out")
      :sign_out_in_another_tab => admin.open_tab("/guide").click("Sign out")
    }

    wait(5s)
    expect not is_on_device(tab, "Name-calling")
    tab.visit("/")
    if ending is :sign_out | :sign_out_in_another_tab {
      sign_in_by_form(tab, "admin", "a-password")
    }

    expect tab.value("What was reported?") == ""

    // One that was recorded is now listed among the earlier cases.
    expect tab.screen().contains("Name-calling") == (ending is :record)
  })
}

test "a half-written ruling outlasts its tab" {
  play(() => {
    admin = admin_with_guide()
    first = admin.open_tab("/")
    fill_in(first, places: "1111")
    first.close()
    wait(48h, jumps: 4)
    second = admin.open_tab("/")
    expect second.value("What was reported?") == "Name-calling"
      and second.is_checked("Harm: Hurtful")
  })
}

test "a ruling with no response chosen says so" {
  play(() => {
    tab = admin_with_guide().open_tab("/")
    fill_in(tab, places: "1111")
    tab.click("Record the ruling")
    expect tab.address() == "/" and tab.texts(css(".field-error")) == ["This is required."]
  })
}

test "a slip doesn't record or clear a ruling" {
  play(() => {
    tab = admin_with_guide().open_tab("/")
    fill_in(tab, "Ban", places: "1111")
    for field in ["What was reported?", "Ban"] { tab.press_in(field, "enter") }
    expect tab.address() == "/"
    tab.click("Start over")
    tab.click("Cancel")
    expect tab.address() == "/" and tab.is_checked("Ban")
    tab.click("Start over")
    tab.click("Clear it")
    expect tab.value("What was reported?") == "" and tab.is_checked("Harm: Unknown")
  })
}

test "a range that couldn't be brought up to date is marked, until the network is back" {
  play(() => {
    tab = sample_book().ann.open_tab("/")
    tab.set_network(:offline)
    tab.click("Harm: Dangerous")
    wait(1m)
    expect tab.count(css("aside.stale")) == 1
    tab.set_network(:ok)
    wait(1m)
    expect tab.count(css("aside.stale")) == 0 and range_on(tab) == "Warning to Ban"
  })
}

test "a range that's open past the ladder's last rung is just that rung" {
  play(() => {
    admin = admin_with_guide()
    _ = admin.send(ruling("1000", "Warning"))
    _ = admin.send(ruling("2000", "Ban"))
    tab = admin.open_tab("/")
    expect range_on(tab) == "Warning"
    tab.click("Harm: Dangerous")
    expect range_on(tab) == "Ban"
  })
}

test "a retired response can't be chosen, and is shown only where it ends the range" {
  play(() => {
    team = sample_book()
    revise(team.admin, it => {
      for rung in [2, 4] { it.ladder[rung].is_retired = true }
    })

    tab = team.ann.open_tab("/")
    fill_in(tab, places: "1111")
    expect tab.count(css(".ladder li")) == 5 and tab.count(css(".ladder input")) == 4
    expect tab.texts(css(".ladder li"))[2] == "One-day mute (retired) 1 worse case In range"
  })
}

test "a ruling whose reply was lost isn't offered again after a reload" {
  play(() => {
    admin = admin_with_guide()
    tab = admin.open_tab("/")
    fill_in(tab, "Warning", places: "1111")
    tab.set_network(:lost_reply(1))
    tab.click("Record the ruling")
    tab.reload()
    wait(45s)
    expect tab.value("What was reported?") == "" and admin.send(Server.cases.counts()).total == 1
  })
}
