// A ruling is stopped just once if the guide has changed since it was begun, wherever its moderator
// was at the time.
import test_tabs { css }
import server/scenarios { wait }
import ../cases
import ../helpers/books { Team, orderly_book }
import ../helpers/requests { admin_with_guide, overturned, revise, ruling }
import ../helpers/screens { Whereabouts, click_all, fill_in, record, title_field, while_away }
import ../main { play }

with scenarios, test_tabs

test "a ruling that was begun by an older edition is stopped once, and loses nothing" {
  play(() => {
    admin = admin_with_guide()
    overturned(admin, admin.send(ruling("0000", "Ban")))
    first = admin.open_tab(each("/", "/cases/1/again"))
    fill_in(first, "Warning", places: "1111")

    wait(5s)
    tab = while_away(admin, first, each(Whereabouts.all), () => {
      revise(admin, it => { it.ladder[0].name = "Final warning" })
      wait(1s)
    })

    if tab.is_visible("Continue here") { tab.click("Continue here") }
    tab.click("Record the ruling")
    expect admin.send(Server.cases.counts()).total == 1 and tab.screen().contains("changed")
    wait(1s)
    tab.click("Record the ruling")
    saved = admin.send(Server.cases.one(2))
    expect saved.summary.title == "Name-calling" and saved.summary.response == "Final warning"
    expect saved.edition == 2 and saved.ratings.values() == [12, 22, 32, 42]
  })
}

test "a new edition that arrives while a ruling is on its way stops it once" {
  play(() => {
    admin = admin_with_guide()
    tab = admin.open_tab("/")
    fill_in(tab, "Warning", places: "1111")
    tab.set_network(:late_request(2s))
    tab.click("Record the ruling")
    revise(admin, it => it.ladder.truncate(3))
    wait(5s)
    tab.set_network(:ok)
    expect tab.address() == "/" and tab.screen().contains("The guide has changed")
    tab.click("Record the ruling")
    expect tab.address() == "/cases/1"
  })
}

test "a ruling that's begun after the change isn't stopped, even on a screen that was open" {
  play(() => {
    admin = admin_with_guide()
    tab = admin.open_tab("/")
    revise(admin, it => it.ladder.truncate(3))
    wait(1s)
    fill_in(tab, "Warning", places: "1111")
    tab.click("Record the ruling")
    expect tab.address() == "/cases/1"
  })
}

test "a change to the guide stops a ruling once, and drops a rating that it took away" {
  play(() => {
    admin = admin_with_guide()
    tab = admin.open_tab("/")
    fill_in(tab, "Warning", places: "1111")
    revise(admin, it => { _ = it.factors[0].levels.remove(1) })
    wait(1s)
    tab.click("Record the ruling")
    expect tab.address() == "/" and tab.has_text(css("body"), "changed")
    expect tab.is_checked("Harm: Unknown") and tab.is_checked("Intent: Careless")
    tab.click("Record the ruling")
    expect tab.texts(css(".ratings dd")) == ["Unknown", "Careless", "Once before", "A person"]
  })
}

test "a change to the guide stops a ruling that was put aside, too" {
  play(() => {
    admin = admin_with_guide()
    tab = admin.open_tab("/")
    fill_in(tab, "Warning", places: "1111")
    tab.click("Case book")
    revise(admin, it => { _ = it.factors[0].levels.remove(1) })
    for control in ["New ruling", "Continue here"] { tab.click(control) }

    // A reload neither skips the stop nor repeats it.
    for total in [0, 1] {
      wait(5s)
      if each(false, true) { tab.reload() }
      tab.click("Record the ruling")
      expect admin.send(Server.cases.counts()).total == total
    }

    expect tab.texts(css(".ratings dd")) == ["Unknown", "Careless", "Once before", "A person"]
  })
}

// ## Whatever came before

fn rename_warning(team: Team) {
  revise(team.admin, it => { it.ladder[0].name += "!" })
  wait(1s)
}

const guide_changed = "The guide has changed since you began this. Check your ratings and your response, and record it again."

test "after Start over, a change to the guide stops her only if she has begun the next ruling" {
  play(() => {
    (team, has_begun) = (orderly_book(), each(false, true))
    tab = team.ann.open_tab("/")
    fill_in(tab, "Post removed")
    click_all(tab, ["Start over", "Clear it"])
    if not has_begun { rename_warning(team) }
    tab.type(title_field, "Insults")
    if has_begun { rename_warning(team) }
    click_all(tab, ["Harm: Hurtful", "Post removed"])
    if has_begun { expect record(tab) == guide_changed }
    expect record(tab).ends_with("Post removed In range") and tab.address() == "/cases/5"
  })
}

type Step = type_title | rate | press_record | start_over | think_again | new_edition | reload
type Steps = List<Step> where it.size <= 6

// None of the steps chooses a response, so none of their presses reaches the server.
fn expect_stop_just_if_due(path: Text, steps: [Step]) {
  team = orderly_book()
  overturned(team.admin, 1)
  tab = team.ann.open_tab(path)
  var has_begun = false, is_due = false
  for at, step in steps {
    match step {
      :type_title => tab.type(title_field, "Title {at}")
      :rate => tab.click("Intent: Careless")
      :press_record => _ = record(tab)
      :start_over => click_all(tab, ["Start over", "Clear it"])
      :think_again => click_all(tab, ["Start over", "Cancel"])
      :new_edition => rename_warning(team)
      :reload => {
        wait(5s)
        tab.reload()
        if tab.is_visible("Continue here") { tab.click("Continue here") }
      }
    }

    has_begun = step is :type_title | :rate or (has_begun and step is not :start_over)
    is_due = has_begun and (is_due or step is :new_edition)
  }

  fill_in(tab, "Post removed")
  if is_due { expect record(tab) == guide_changed }
  expect record(tab).ends_with("Post removed In range") and tab.address() == "/cases/5"
}

test "she's told that the guide has changed just if it has since her ruling's first edit" (
  steps: Steps,
) {
  set_time_limit(2m)
  play(() => expect_stop_just_if_due(each("/", "/cases/1/again"), steps))
}

test "so she is after an edit, any step, and then a new edition" {
  set_time_limit(2m)
  play(() => {
    steps = [each(Step.type_title, :rate), each(Step.all), :new_edition]
    expect_stop_just_if_due(each("/", "/cases/1/again"), steps)
  })
}
