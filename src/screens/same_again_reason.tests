// "Same again" keeps the rules for a ruling that's harsher than an earlier one.
import test_tabs
import server/scenarios { wait }
import ../helpers/books { orderly_book }
import ../helpers/requests { marked, overturned }
import ../helpers/screens { begin_repeat, messages_on, repeat_button, title_field }
import ../main { play }

with scenarios, test_tabs

test "a repeat that's harsher than precedent asks for a reason, afresh for each case" {
  play(() => {
    team = orderly_book()
    team.record_the_child()
    tab = begin_repeat(team.ann, 2)
    expect tab.is_visible("Reason (required)") and tab.value("Reason") == ""
    expect messages_on(tab) == [
      "A case at least as bad got less. Say what makes this one different. It will go for review.",
    ]

    tab.click(repeat_button)
    expect team.total() == 5 and tab.value(title_field) == "Second account"
    expect messages_on(tab) == [
      "Case 5 was at least as bad, and got “Warning”. Write why this one calls for more, or give a milder response under “New ruling”. As it is, it will go for review.",
    ]

    tab.type("Reason", "Part of a raid.")
    tab.click(repeat_button)
    saved = team.case(6)
    expect saved.reason == "Part of a raid."
    expect saved.summary.fit is :harsher and saved.summary.status is :in_review

    tab.type(title_field, "Third account")
    tab.click(repeat_button)
    expect tab.value("Reason") == "" and team.total() == 6
  })
}

test "a milder case that's saved after the opening stops her once, exception or not" {
  play(() => {
    team = orderly_book()
    tab = begin_repeat(team.ann, 2)
    has_recorded_one = each(false, true)
    if has_recorded_one { tab.click(repeat_button) }
    team.record_the_child()
    (child, is_exception) = (team.total(), each(false, true))
    if is_exception { marked(team.admin, child) }
    wait(1s)

    for title in ["Third account", "Fourth account"] {
      tab.type(title_field, title)
      tab.type("Reason", "Part of a raid.")
      tab.click(repeat_button)
      if title != "Third account" { continue }
      expect tab.screen().contains("was saved after you began this") and team.total() == child
      tab.click(repeat_button)
    }

    expect team.total() == child + 2
    expect team.case(child + 1).summary.status == if is_exception { :standing } else { :in_review }
  })
}

test "a milder case that overtakes her ruling on its way brings up the field for a reason" {
  play(() => {
    team = orderly_book()
    tab = begin_repeat(team.ann, 2)
    tab.set_network(:late_request(2s))
    tab.click(repeat_button)
    team.record_the_child()
    wait(10s)
    tab.set_network(:ok)
    expect messages_on(tab).map(it => it.contains("Case 5 was at least as bad")) == [true]
    tab.type("Reason", "Part of a raid.")
    tab.click(repeat_button)
    expect team.case(6).summary.title == "Second account"
  })
}

test "once no reason is needed, its field goes, unless she has written in it" {
  play(() => {
    team = orderly_book()
    team.record_the_child()
    (tab, has_written) = (begin_repeat(team.ann, 2), each(false, true))
    tab.click(repeat_button)
    if has_written { tab.type("Reason", "Part of a raid.") }
    overturned(team.admin, 5)
    wait(1s)
    expect tab.is_visible("Reason") == has_written
    if not has_written { expect messages_on(tab).is_empty() }
    tab.click(repeat_button)
    expect (team.case(6).reason is not none) == has_written and not tab.is_visible("Reason")
  })
}
