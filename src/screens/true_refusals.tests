// What a moderator is told when she's stopped or refused is true.
import test_tabs
import server/scenarios { wait }
import ../helpers/books { Team, orderly_book }
import ../helpers/requests { admin_with_guide, overturned, revise, ruling }
import ../helpers/screens {
  begin_repeat, click_all, fill_in, record, repeat_button, ruling_button, title_field,
}
import ../main { play }

with scenarios, test_tabs

fn button_of(is_repeat: Bool) -> Str {
  if is_repeat { repeat_button } else { ruling_button }
}

fn rename_warning(team: Team) {
  revise(team.admin, it => { it.ladder[0].name += "!" })
  wait(1s)
}

const guide_changed = "The guide has changed since you began this. Check your ratings and your response, and record it again."

test "after Start over, a change to the guide stops her only if she has begun the next ruling" {
  play(() => {
    (team, has_begun) = (orderly_book(), each(false, true))
    tab = team.ann.open_tab("/")
    fill_in(tab, "Post removed")
    click_all(tab, ["Start over", "Clear it"])
    if not has_begun { rename_warning(team) }
    tab.type(title_field, "Insults")
    if has_begun { rename_warning(team) }
    click_all(tab, ["Harm: Hurtful", "Post removed"])
    if has_begun { expect record(tab) == guide_changed }
    expect record(tab).ends_with("Post removed In range") and tab.address() == "/cases/5"
  })
}

test "Same again sends her to New ruling for a milder response, and the form offers one" {
  play(() => {
    team = orderly_book()
    team.record_the_bot()
    tab = begin_repeat(team.ann, 5)
    expect record(tab, repeat_button)
      == "Case 1 was at least as bad, and got “Warning”. Write why this one calls for more, or give a milder response under “New ruling”. As it is, it will go for review."

    tab.click("New ruling")
    fill_in(tab, "Ban", places: "0???")
    expect record(tab)
      == "Case 1 was at least as bad, and got “Warning”. Write why this one calls for more, or choose a milder response. As it is, it will go for review."
  })
}

test "on both forms, a title is refused for what's wrong with it" {
  play(() => {
    (team, is_repeat) = (orderly_book(), each(false, true))
    tab = if is_repeat { begin_repeat(team.ann, 2) } else { team.ann.open_tab("/") }
    if not is_repeat { tab.click("Warning") }
    for (title, why) in [
      ("🤬", "A title needs a letter or a digit."),
      ("…", "A title needs a letter or a digit."),
      ("x".repeat(121)[..], "Sum up the report in up to 120 characters."),
    ] {
      tab.type(title_field, title)
      expect record(tab, button_of(is_repeat)) == why and team.total() == 4
    }
  })
}

// ## Whatever came before

type Step = type_title | rate | press_record | start_over | think_again | new_edition | reload
type Steps = List<Step> where it.size <= 6

// None of the steps chooses a response, so none of their presses reaches the server.
fn expect_stop_just_if_due(path: Text, steps: [Step]) {
  team = orderly_book()
  overturned(team.admin, 1)
  tab = team.ann.open_tab(path)
  var has_begun = false, is_due = false
  for at, step in steps {
    match step {
      :type_title => tab.type(title_field, "Title {at}")
      :rate => tab.click("Intent: Careless")
      :press_record => _ = record(tab)
      :start_over => click_all(tab, ["Start over", "Clear it"])
      :think_again => click_all(tab, ["Start over", "Cancel"])
      :new_edition => rename_warning(team)
      :reload => {
        wait(5s)
        tab.reload()
        if tab.is_visible("Continue here") { tab.click("Continue here") }
      }
    }

    has_begun = step is :type_title | :rate or (has_begun and step is not :start_over)
    is_due = has_begun and (is_due or step is :new_edition)
  }

  fill_in(tab, "Post removed")
  if is_due { expect record(tab) == guide_changed }
  expect record(tab).ends_with("Post removed In range") and tab.address() == "/cases/5"
}

test "she's told that the guide has changed just if it has since her ruling's first edit" (
  steps: Steps,
) {
  set_time_limit(2m)
  play(() => expect_stop_just_if_due(each("/", "/cases/1/again"), steps))
}

test "so she is after an edit, any step, and then a new edition" {
  set_time_limit(2m)
  play(() => {
    steps = [each(Step.type_title, :rate), each(Step.all), :new_edition]
    expect_stop_just_if_due(each("/", "/cases/1/again"), steps)
  })
}

test "she's pointed to a milder response just if there's one to be had, and to where it is" {
  set_time_limit(2m)
  play(() => {
    admin = admin_with_guide()
    _ = admin.send(ruling("1???", "Post removed"))
    _ = admin.send(ruling("1???", "One-day mute", reason: "Because."))
    retired: List<Int> = each([], [0], [1], [0, 1])
    revise(admin, it => {
      for rung in retired { it.ladder[rung].is_retired = true }
    })

    is_repeat = each(false, true)
    tab = if is_repeat { begin_repeat(admin, 2) } else { admin.open_tab("/") }
    if not is_repeat { click_all(tab, ["Harm: Hurtful", "One-day mute"]) }
    tab.type(title_field, "Insults")
    (told, has_milder) = (record(tab, button_of(is_repeat)), retired.size < 2)
    expect told.contains("Write why this one calls for more")
    expect told.contains("choose a milder response") == (has_milder and not is_repeat)
    expect told.contains("a milder response under “New ruling”") == (has_milder and is_repeat)
  })
}

test "whatever is typed, a refusal speaks of its length or of letters just if that's the trouble" {
  set_time_limit(2m)
  play(() => {
    (path, field, limit) = each(("/", title_field, 120), ("/guide/edit", "Name of factor 1", 60))
    tab = orderly_book().admin.open_tab("{path}")
    if path == "/" { tab.click("Warning") }
    for piece in ["🤬", "…", " ", "\u{200b}", "x", "字", "7 "] {
      for count in [1, limit + 1] {
        (text, is_written) = (piece.repeat(count), piece is "x" | "字" | "7 ")
        if is_written and count == 1 { continue }
        tab.type(field, "")
        tab.paste(field, text)
        told = record(tab, if path == "/" { ruling_button } else { "Publish" })
        expect told.contains("needs a letter or a digit") == not is_written
        expect told.contains("up to {limit} characters") == is_written
      }
    }
  })
}
