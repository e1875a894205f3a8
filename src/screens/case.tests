import test_tabs { css }
import server/scenarios
import ../editions { revise }
import ../main { play }
import ../rulings { ruling }
import ../sample { sample_book }

with scenarios, test_tabs

test "a case shows its ratings, its reason, and where it fell in the range" {
  play(() => {
    team = sample_book()
    _ = team.bo.send(ruling("11?1", "Ban", "Slurs in chat", reason: "A third account this week."))
    tab = team.ann.open_tab("/cases/7")
    expect tab.texts(css("h1")) == ["Slurs in chat"]
    expect tab.has_text(css("main > header"), "Case 7, ruled by Bo on Mar 2, 2027")
    expect tab.texts(css(".ratings > div"))
      == ["Harm Hurtful", "Intent Careless", "History Unknown", "Targeting A person"]
    expect tab.texts(css(".verdict")) == ["Ban Harsher"]
    expect tab.texts(css(".reason")) == ["Bo's reason A third account this week."]
    expect tab.texts(css(".ladder .fit-consistent")) == ["Post removed In range"]
    expect tab.texts(css(".ladder .chosen")) == ["Ban Needs a reason"]
    expect tab.texts(css(".range li")) == ["Case 2 was rated the same, and got “Post removed”."]
  })
}

test "a case keeps the words and the range that its moderator saw" {
  play(() => {
    team = sample_book()
    revise(team.admin, it => {
      it.ladder[3].name = "Two-week suspension"
      it.factors[0].levels[2].name = "Alarming"
      it.ladder.reverse()
    })

    tab = team.ann.open_tab("/cases/5")
    expect tab.texts(css(".verdict")) == ["One-week suspension In range"]
    expect tab.is_visible("Frightening") and tab.is_visible("One-day mute to Ban")
    expect tab.has_text(css("aside"), "edition 1 of the guide")
  })
}

test "an address with no case says so" {
  play(() => {
    expect sample_book().ann.open_tab("/cases/7").is_visible("There's no case with that number.")
  })
}
