import test_tabs { css }
import server/scenarios { wait }
import ../helpers/accounts { joined }
import ../helpers/books { sample_book }
import ../helpers/requests { admin_with_guide, call_for, overturned, ruling }
import ../main { play }
import ../reviews

with scenarios, test_tabs

test "the queue says why each ruling is waiting, oldest first, until it's decided" {
  play(() => {
    team = sample_book()
    tab = team.admin.open_tab("/review")
    expect tab.is_visible("Nothing is waiting") and tab.count(css("nav .badge")) == 0

    _ = team.ann.send(ruling("1111", "Ban", "Spam", reason: "It's a bot."))
    _ = team.bo.send(ruling("3222", "Warning", "Stalking"))
    team.bo.send(Server.reviews.ask(3, "This seems mild."))
    wait(1s)
    expect tab.texts(css(".queue .outcome")) == [
      "One-day mute Bo asked for a review",
      "Ban Harsher than case 3",
      "Warning Milder than case 7",
    ]
    expect tab.texts(css(".queue blockquote")) == ["This seems mild.", "It's a bot."]
    expect tab.texts(css("nav .badge")) == ["3"]

    overturned(team.admin, 8)
    tab.click("Spam")
    tab.click("Uphold")
    tab.back()
    expect tab.texts(css(".queue h2")) == ["Insults after being asked to stop"]
    expect tab.texts(css("nav .badge")) == ["1"]
  })
}

test "a long queue says how much of it is shown" {
  play(() => {
    team = sample_book()
    for _ in 0..52 { _ = team.bo.send(ruling("3222", "Warning")) }
    tab = team.bo.open_tab("/review")
    expect tab.count(css(".queue li")) == 50 and tab.is_visible("These are the oldest 50 of 52.")
  })
}

test "an upheld ruling can be asked about again, and the queue shows the new request" {
  play(() => {
    team = sample_book()
    team.bo.send(Server.reviews.ask(3, "This seems mild."))
    tab = team.admin.open_tab("/cases/3")
    tab.click("Uphold")
    team.ann.send(Server.reviews.ask(3, "I've learned more."))
    tab.visit("/review")
    expect tab.is_visible("Ann asked for a review") and tab.is_visible("I've learned more.")
  })
}

test "a ruling that replaces an overturned one waits for review, and guides meanwhile" {
  play(() => {
    (admin, ann) = (admin_with_guide(), joined("Ann"))
    overturned(admin, ann.send(ruling("????", "Ban")))
    (by, response) = (each(copy ann, copy admin), each("Ban", "Warning"))
    tab = by.open_tab("/cases/1/again")
    tab.click(response)
    warnings = tab.texts(css("aside .alert"))
    tab.click("Record the ruling")
    expect tab.address() == "/cases/2"
    expect tab.texts(css(".verdict, .status")) == ["In review", "{response} First of its kind"]
    expect warnings == ["This replaces an overturned ruling, so it will go for review."]

    tab.click("New ruling")
    tab.click("Harm: Hurtful")
    expect tab.texts(css(".range li")) == ["Case 2 was no worse, and got “{response}”."]
    expect tab.count(css("aside .alert")) == 0

    office = admin.open_tab("/review")
    expect office.texts(css(".queue .outcome")) == ["{response} Rules again on case 1"]
    office.click("A report")
    office.click("Uphold")
    office.back()
    expect office.is_visible("Nothing is waiting")
  })
}

test "the queue says what a ruling replaces, as well as how it departs or who has asked about it" {
  play(() => {
    team = sample_book()
    for number in [2, 3, 6] { overturned(team.admin, number) }
    expect team.ann.send(ruling("1101", "Ban", replaces: 2)) fails e and e.field == "reason"
    _ = team.ann.send(ruling("1101", "Ban", reason: "It's a bot.", replaces: 2))
    _ = team.ann.send(ruling("1211", "One-day mute", replaces: 3))
    _ = team.ann.send(ruling("022?", "One-day mute", replaces: 6))
    tab = team.admin.open_tab("/review")
    expect tab.texts(css(".queue .outcome")) == [
      "Ban Rules again on case 2 Harsher than case 5",
      "One-day mute Rules again on case 3 Milder than case 7",
      "One-day mute Rules again on case 6",
    ]
    expect tab.texts(css(".queue blockquote")) == ["It's a bot."]

    team.admin.send(call_for(team.admin, :uphold, 9))
    team.bo.send(Server.reviews.ask(9, "It's the same as before."))
    wait(1s)
    expect tab.texts(css(".queue .outcome"))[2]
      == "One-day mute Rules again on case 6 Bo asked for a review"
  })
}
