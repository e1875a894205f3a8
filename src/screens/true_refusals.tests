// What a moderator is told when she's stopped or refused is true.
import test_tabs { BrowserTab, css }
import server/scenarios { wait }
import ../editions { revise }
import ../main { play }
import ../sample { Team, orderly_book }
import ./same_again { begun, title_field }

with scenarios, test_tabs

fn choose(tab: BrowserTab, choices: [Str]) {
  for choice in choices { tab.click(choice) }
}

fn rename_warning(team: Team) {
  revise(team.admin, it => { it.ladder[0].name += "!" })
  wait(1s)
}

// Presses either form's button, and returns what she's told.
fn record(tab: BrowserTab) -> Text {
  tab.click(css("form button.primary"))
  wait(1s)
  tab.texts(css(".field-error, .form-error")).join("|")
}

const guide_changed = "The guide has changed since you began this. Check your ratings and your response, and record it again."

test "after Start over, a change to the guide stops her only if she has begun the next ruling" {
  play(() => {
    (team, has_begun) = (orderly_book(), each(false, true))
    tab = team.ann.open_tab("/")
    tab.type(title_field, "Insults")
    choose(tab, ["Harm: Hurtful", "Post removed", "Start over", "Clear it"])
    if not has_begun { rename_warning(team) }
    tab.type(title_field, "Insults")
    if has_begun { rename_warning(team) }
    choose(tab, ["Harm: Hurtful", "Post removed"])
    if has_begun { expect record(tab) == guide_changed }
    expect record(tab) == "" and tab.address() == "/cases/5"
  })
}

test "Same again sends her to New ruling for a milder response, and the form offers one" {
  play(() => {
    team = orderly_book()
    team.record_the_bot()
    tab = begun(team.ann, 5)
    expect record(tab)
      == "Case 1 was at least as bad, and got “Warning”. Write why this one calls for more, or give a milder response under “New ruling”. As it is, it will go for review."

    tab.click("New ruling")
    tab.type(title_field, "Second account")
    choose(tab, ["Harm: Nuisance", "Ban"])
    expect record(tab)
      == "Case 1 was at least as bad, and got “Warning”. Write why this one calls for more, or choose a milder response. As it is, it will go for review."
  })
}

test "on both forms, a title is refused for what's wrong with it" {
  play(() => {
    (team, is_repeat) = (orderly_book(), each(false, true))
    tab = if is_repeat { begun(team.ann, 2) } else { team.ann.open_tab("/") }
    if not is_repeat { tab.click("Warning") }
    for (title, why) in [
      ("🤬", "A title needs a letter or a digit."),
      ("…", "A title needs a letter or a digit."),
      ("x".repeat(121)[..], "Sum up the report in up to 120 characters."),
    ] {
      tab.type(title_field, title)
      expect record(tab) == why and team.total() == 4
    }
  })
}
