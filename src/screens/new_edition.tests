// A ruling is stopped just once if the guide has changed since it was begun, wherever its moderator
// was at the time.
import test_tabs { BrowserTab }
import server/scenarios { TestClient, wait }
import ../cases
import ../helpers/requests { admin_with_guide, overturned, revise, ruling }
import ../main { play }
import ./ruling as form { describe }

with scenarios, test_tabs

pub type Whereabouts = watching | on_another_screen | reloading | tab_closed

// Has the guide change under a half-written ruling, and returns the tab that then shows it.
fn change_guide(admin: TestClient, first: BrowserTab, whereabouts: Whereabouts) -> BrowserTab {
  path = first.address()
  wait(5s)
  match whereabouts {
    :on_another_screen => first.click("Case book")
    :tab_closed => first.close()
    :watching | :reloading => {}
  }

  revise(admin, it => { it.ladder[0].name = "Final warning" })
  wait(1s)
  if whereabouts is :on_another_screen { first.back() }
  if whereabouts is :reloading { first.reload() }
  tab = if whereabouts is :tab_closed { admin.open_tab(path) } else { first }
  if tab.is_visible("Continue here") { tab.click("Continue here") }
  tab
}

test "a ruling that was begun by an older edition is stopped once, and loses nothing" {
  play(() => {
    admin = admin_with_guide()
    overturned(admin, admin.send(ruling("0000", "Ban")))
    first = admin.open_tab(each("/", "/cases/1/again"))
    describe(first)
    first.click("Warning")

    tab = change_guide(admin, first, each(Whereabouts.all))
    tab.click("Record the ruling")
    expect admin.send(Server.cases.counts()).total == 1 and tab.screen().contains("changed")
    wait(1s)
    tab.click("Record the ruling")
    saved = admin.send(Server.cases.one(2))
    expect saved.summary.title == "Name-calling" and saved.summary.response == "Final warning"
    expect saved.edition == 2 and saved.ratings.values() == [12, 22, 32, 42]
  })
}

test "a new edition that arrives while a ruling is on its way stops it once" {
  play(() => {
    admin = admin_with_guide()
    tab = admin.open_tab("/")
    describe(tab)
    tab.click("Warning")
    tab.set_network(:late_request(2s))
    tab.click("Record the ruling")
    revise(admin, it => it.ladder.truncate(3))
    wait(5s)
    tab.set_network(:ok)
    expect tab.address() == "/" and tab.screen().contains("The guide has changed")
    tab.click("Record the ruling")
    expect tab.address() == "/cases/1"
  })
}

test "a ruling that's begun after the change isn't stopped, even on a screen that was open" {
  play(() => {
    admin = admin_with_guide()
    tab = admin.open_tab("/")
    revise(admin, it => it.ladder.truncate(3))
    wait(1s)
    describe(tab)
    tab.click("Warning")
    tab.click("Record the ruling")
    expect tab.address() == "/cases/1"
  })
}
