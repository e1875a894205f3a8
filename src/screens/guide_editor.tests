import test_tabs { css, role }
import server/scenarios { TestClient, wait }
import ../../share/guide { Guide }
import ../../share/suggested { suggested_guide }
import ../editions
import ../helpers/accounts { joined, signed_in }
import ../helpers/requests { admin_with_guide, revise, ruling }
import ../helpers/screens { record }
import ../main { play }

with scenarios, test_tabs

fn in_force(reader: TestClient) -> Guide { reader.send(Server.editions.current()).guide }

test "the first guide starts from the suggestion" {
  play(() => {
    admin = signed_in("admin")
    tab = admin.open_tab("/guide")
    tab.click("Set up the guide")
    tab.click("Publish")
    expect tab.address() == "/guide" and in_force(admin) == suggested_guide
  })
}

test "an administrator adds, removes, retires and reorders the guide's parts" {
  play(() => {
    admin = admin_with_guide()
    tab = admin.open_tab("/guide")
    tab.click("Edit the guide")
    tab.click("Remove Intent")
    tab.click("Remove Frightening")
    tab.click("Retire One-month suspension")
    tab.click("Add a factor")
    tab.type("Name of factor 4", "Reach")
    tab.type("Level 1 of factor 4", "Public")
    tab.type("Level 2 of factor 4", "Private")
    tab.focus("Move Private")
    for key in ["space", "up", "space"] { tab.press(key) }
    tab.focus("Move Warning")
    for key in ["space", "down", "space"] { tab.press(key) }
    tab.click("Publish")

    Guide { factors, ladder } = in_force(admin)
    expect factors.map(it => it.name) == ["Harm", "History", "Targeting", "Reach"]
    expect factors[0].levels.map(it => it.id) == [11, 12, 14]
    expect factors[3].levels.map(it => it.name) == ["Private", "Public"]
    expect ladder.map(it => it.id) == [102, 101, 103, 104, 105, 106]
    expect ladder.filter(it => it.is_retired).map(it => it.id) == [105]
  })
}

test "a mistake in the guide is explained, and what was typed stays" {
  play(() => {
    tab = admin_with_guide().open_tab("/guide/edit")
    tab.click("Add a response")
    tab.click("Publish")
    expect tab.is_visible("Enter a name of up to 60 characters.")
    tab.type("Name of response 7", "Ban")
    tab.click("Publish")
    expect tab.is_visible("Two responses are called “Ban”.")
    expect tab.value("Name of response 7") == "Ban"
  })
}

test "an invisible character doesn't tell two responses apart, and a full stop does" {
  play(() => {
    admin = admin_with_guide()
    tab = admin.open_tab("/guide/edit")
    tab.type("Name of response 1", "B\u{200b}AN")
    expect record(tab, "Publish") == "Two responses are called “Ban”."
    tab.type("Name of response 1", "Ban.")
    tab.click("Publish")
    expect in_force(admin).ladder[0].name == "Ban."
  })
}

test "two administrators' edits are both kept" {
  play(() => {
    admin = admin_with_guide()
    tab = admin.open_tab("/guide/edit")
    tab.type("Name of response 1", "Quiet word")
    revise(admin, it => { it.factors[0].name = "Damage" })
    tab.click("Publish")
    expect tab.address() == "/guide/edit"
    tab.click("Publish")
    guide = in_force(admin)
    expect guide.ladder[0].name == "Quiet word" and guide.factors[0].name == "Damage"
  })
}

test "if both have changed the same part, she chooses whose wording is kept" {
  play(() => {
    admin = admin_with_guide()
    tab = admin.open_tab("/guide/edit")
    tab.type("Name of factor 1", "Hurt")
    revise(admin, it => { it.factors[0].name = "Damage" })
    tab.click("Publish")
    expect tab.screen().contains("This changed to “Damage” while you were editing.")
    (choice, kept) = each(("Keep mine", "Hurt"), ("Use theirs", "Damage"))
    for button in [choice, "Publish"] { tab.click(button) }
    expect tab.address() == "/guide" and in_force(admin).factors[0].name == kept
  })
}

test "a moderator isn't offered the editor, and can't open it" {
  play(() => {
    _ = admin_with_guide()
    tab = joined("ann").open_tab("/guide")
    expect not tab.is_visible("Edit the guide")
    tab.visit("/guide/edit")
    expect tab.count(css("form")) == 0 and tab.is_visible("Go to the first page")
  })
}

test "what a ruling has used is locked" {
  play(() => {
    admin = admin_with_guide()
    _ = admin.send(ruling("?2??", "Ban"))
    tab = admin.open_tab("/guide/edit")
    expect tab.count(css(".locked")) == 3
    tab.hover(role(:img, "Ban is in use"))
    wait(1s)
    expect tab.is_visible("A ruling has used this, so it can't be removed.")
    for name in ["Intent", "Deliberate", "Ban"] {
      expect tab.is_visible(role(:img, "{name} is in use")) and not tab.is_visible("Remove {name}")
    }
  })
}

test "an edit can still be published if a ruling uses what it had removed" {
  play(() => {
    admin = admin_with_guide()
    tab = admin.open_tab("/guide/edit")
    tab.type("Name of response 1", "Quiet word")
    tab.click("Remove Ban")
    _ = admin.send(ruling("1111", "Ban"))
    wait(1s)
    tab.click("Publish")
    expect tab.is_visible("A ruling has used “Ban”, so it has to stay in the guide.")
    expect tab.is_visible(role(:img, "Ban is in use"))
    tab.click("Publish")
    expect in_force(admin).ladder[0].name == "Quiet word"
  })
}

test "whatever a ruling uses during an edit comes back in its place, and nothing else does" {
  set_time_limit(2m)
  play(() => {
    admin = admin_with_guide()
    tab = admin.open_tab("/guide/edit")
    tab.type("Name of response 2", "Taken down")
    for name in ["Warning", "One-day mute", "Ban", "Nuisance", "Frightening", "Intent"] {
      tab.click("Remove {name}")
    }

    // The ruling overtakes the edit, so the page hasn't heard of it.
    (harm, intent) = each(("?", "?"), ("0", "?"), ("2", "1"))
    response = each("Warning", "One-day mute", "Ban")
    tab.set_network(:late_request(2s))
    tab.click("Publish")
    _ = admin.send(ruling("{harm}{intent}??", response))
    wait(5s)
    expect tab.address() == "/guide/edit"
    tab.click("Publish")

    var expected = copy suggested_guide
    expected.ladder[1].name = "Taken down"
    expected.ladder.retain(it => it.name == response or it.id is 102 | 104 | 105)
    expected.factors[0].levels.retain(it => "{it.id - 11}" == harm or it.id is 12 | 14)
    if intent == "?" { _ = expected.factors.remove(1) }
    expect in_force(admin) == expected
  })
}
