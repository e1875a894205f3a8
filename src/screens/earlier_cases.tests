import test_tabs { css }
import server/scenarios { wait }
import ../helpers/books { sample_book }
import ../helpers/requests { ruling }
import ../helpers/screens { fill_in }
import ../main { play }

with scenarios, test_tabs

test "the earlier cases are listed by how they compare, and each opens beside the report" {
  play(() => {
    tab = sample_book().ann.open_tab("/")
    fill_in(tab, places: "1111")
    expect tab.texts(css("[class^=group] h3"))
      == ["Worse than this one (3)", "Milder than this one (2)"]
    expect tab.texts(css(".group-milder summary")) == [
      "Mocked a newcomer's first question Case 2 · Bo · Mar 1, 2027 Post removed",
      "Spoilers in a thread's title Case 1 · Ann · Mar 1, 2027 Warning",
    ]

    tab.click(css("summary", showing: "Case 5"))
    expect tab.texts(css("details[open] tr.differs"))
      == ["Harm Frightening Hurtful", "Intent Deliberate Careless"]
  })
}

test "a colleague's ruling appears, marked as new, and a long list is shown in parts" {
  play(() => {
    team = sample_book()
    tab = team.ann.open_tab("/")
    expect tab.is_visible("Worse than this one (5)") and tab.count(css(".group-worse details")) == 4
    tab.click("Show more cases")
    expect tab.count(css(".group-worse details")) == 5 and not tab.is_visible("Show more cases")

    fill_in(tab, "One-day mute", places: "1111")
    _ = team.bo.send(ruling("1111", "Post removed", "Heckling"))
    wait(1s)
    expect tab.texts(css("summary", showing: "Just saved"))
      == ["Heckling Case 7 · Bo · Mar 2, 2027 Just saved Post removed"]
    expect tab.has_text(css("aside"), "Reason (required)")
  })
}

test "cases that got the same response are counted by kind, and listed newest first" {
  play(() => {
    team = sample_book()
    _ = team.bo.send(ruling("1111", "Post removed"))
    _ = team.bo.send(
      ruling("1111", "Post removed", reason: "They apologized.", details: "In chat.")
    )
    tab = team.ann.open_tab("/")
    fill_in(tab, places: "1111")
    expect tab.texts(css(".fit-consistent .tally")) == ["2 equal cases, 1 milder case"]
    expect tab.texts(css(".group-same small"))
      == ["Case 8 · Bo · Mar 2, 2027", "Case 7 · Bo · Mar 2, 2027"]
    tab.click(css("summary", showing: "Case 8"))
    expect tab.texts(css("details[open] .written")) == ["In chat.", "Reason: They apologized."]
  })
}
