// A ruling is stopped just once if the guide has changed since it was begun, wherever its moderator
// was at the time.
import test_tabs
import server/scenarios { wait }
import ../cases
import ../helpers/requests { admin_with_guide, overturned, revise, ruling }
import ../helpers/screens { Whereabouts, fill_in, while_away }
import ../main { play }

with scenarios, test_tabs

test "a ruling that was begun by an older edition is stopped once, and loses nothing" {
  play(() => {
    admin = admin_with_guide()
    overturned(admin, admin.send(ruling("0000", "Ban")))
    first = admin.open_tab(each("/", "/cases/1/again"))
    fill_in(first, "Warning", places: "1111")

    wait(5s)
    tab = while_away(admin, first, each(Whereabouts.all), () => {
      revise(admin, it => { it.ladder[0].name = "Final warning" })
      wait(1s)
    })

    if tab.is_visible("Continue here") { tab.click("Continue here") }
    tab.click("Record the ruling")
    expect admin.send(Server.cases.counts()).total == 1 and tab.screen().contains("changed")
    wait(1s)
    tab.click("Record the ruling")
    saved = admin.send(Server.cases.one(2))
    expect saved.summary.title == "Name-calling" and saved.summary.response == "Final warning"
    expect saved.edition == 2 and saved.ratings.values() == [12, 22, 32, 42]
  })
}

test "a new edition that arrives while a ruling is on its way stops it once" {
  play(() => {
    admin = admin_with_guide()
    tab = admin.open_tab("/")
    fill_in(tab, "Warning", places: "1111")
    tab.set_network(:late_request(2s))
    tab.click("Record the ruling")
    revise(admin, it => it.ladder.truncate(3))
    wait(5s)
    tab.set_network(:ok)
    expect tab.address() == "/" and tab.screen().contains("The guide has changed")
    tab.click("Record the ruling")
    expect tab.address() == "/cases/1"
  })
}

test "a ruling that's begun after the change isn't stopped, even on a screen that was open" {
  play(() => {
    admin = admin_with_guide()
    tab = admin.open_tab("/")
    revise(admin, it => it.ladder.truncate(3))
    wait(1s)
    fill_in(tab, "Warning", places: "1111")
    tab.click("Record the ruling")
    expect tab.address() == "/cases/1"
  })
}
