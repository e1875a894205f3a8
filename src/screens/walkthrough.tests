// The example in README.md, step by step, from a server that has just started.
import test_tabs { BrowserTab, css, open_tab }
import server/scenarios
import ../helpers/accounts { sign_in_by_form }
import ../helpers/screens { click_all, decide, fill_in, range_on, record, respond }
import ../main { play }

with scenarios, test_tabs

fn start_ruling(tab: BrowserTab, title: Str, places: Str) {
  tab.click("New ruling")
  fill_in(tab, places: places, title: title)
}

test "a newcomer publishes the guide, makes three rulings and overturns one" {
  play(() => {
    tab = open_tab("/")
    sign_in_by_form(tab, "admin", "a-password")
    click_all(tab, ["Set up the guide", "Publish"])

    start_ruling(tab, "Spoilers", "0???")
    respond(tab, "Warning")
    expect record(tab) == "Stands, Warning First of its kind" and tab.address() == "/cases/1"
    start_ruling(tab, "Threats", "2???")
    respond(tab, "One-day mute")
    expect record(tab) == "Stands, One-day mute In range" and tab.address() == "/cases/2"

    start_ruling(tab, "Insults", "1???")
    expect range_on(tab) == "Warning to One-day mute"
    respond(tab, "Ban")
    expect record(tab).starts_with("Case 2 was at least as bad, and got “One-day mute”.")
    tab.type("Reason", "They were evading a ban.")
    expect record(tab) == "In review, Ban Harsher" and tab.address() == "/cases/3"

    click_all(tab, ["New ruling", "Harm: Hurtful"])
    expect range_on(tab) == "Earlier rulings disagree"

    tab.click(css("nav a", showing: "Review"))
    tab.click("Insults")
    decide(tab, "Overturn", "It was a different member.")
    click_all(tab, ["Overturn it", "New ruling"])
    expect tab.is_checked("Harm: Hurtful") and range_on(tab) == "Warning to One-day mute"
  })
}
