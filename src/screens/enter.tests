// A ruling and an edition are for good, so only their buttons save them.
import test_tabs { BrowserTab, css }
import server/scenarios { wait }
import ../cases
import ../editions
import ../helpers/books { orderly_book }
import ../helpers/requests { admin_with_guide }
import ../helpers/screens { begin_repeat, fill_in, repeat_button, title_field }
import ../main { play }

with scenarios, test_tabs

// Tabs through the whole screen, so that a field that's added later is tried too.
fn press_enter_in_every_field(tab: BrowserTab) {
  // Measuring moves the test to Chromium, whose rules for Enter differ from the simulated
  // browser's.
  expect tab.bounding_box(css("form")).height > 0.0

  (path, field) = (tab.address(), css("input:focus"))
  var tried = 0
  for _ in 0..tab.count(css("a, button, input, textarea, summary, [tabindex]")) {
    tab.press("tab")
    if tab.count(field) == 0 { continue }
    tab.press("enter")
    tried += 1
    expect tab.address() == path
  }

  expect tried >= tab.count(css("input:not([type=radio]), input:checked"))
  wait(1s)
}

test "Enter records a ruling on its button, and in no field" {
  set_time_limit(2m)
  play(() => {
    admin = admin_with_guide()
    tab = admin.open_tab("/")
    fill_in(tab, "Ban", places: "1111")
    press_enter_in_every_field(tab)
    expect admin.send(Server.cases.counts()).total == 0
    tab.press_in("Record the ruling", "enter")
    expect admin.send(Server.cases.counts()).total == 1
  })
}

test "Enter gives a ruling again on its button, and not in its title" {
  set_time_limit(2m)
  play(() => {
    team = orderly_book()
    tab = begin_repeat(team.ann, 2)
    expect tab.bounding_box(title_field).height > 0.0  // as above
    tab.press_in(title_field, "enter")
    wait(1s)
    expect team.total() == 4
    tab.press_in(repeat_button, "enter")
    expect team.total() == 5
  })
}

test "Enter publishes the guide on its button, and in no field" {
  set_time_limit(2m)
  play(() => {
    admin = admin_with_guide()
    tab = admin.open_tab("/guide/edit")
    tab.type("Name of response 1", "Quiet")
    press_enter_in_every_field(tab)
    expect admin.send(Server.editions.current()).edition == 1
    tab.press_in("Publish", "enter")
    expect admin.send(Server.editions.current()).edition == 2
  })
}
