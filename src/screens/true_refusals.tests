// What a moderator is told when she's stopped or refused is true.
import test_tabs
import server/scenarios
import ../helpers/books { orderly_book }
import ../helpers/requests { admin_with_guide, revise, ruling }
import ../helpers/screens {
  begin_repeat, click_all, fill_in, record, repeat_button, ruling_button, title_field,
}
import ../main { play }

with scenarios, test_tabs

fn button_of(is_repeat: Bool) -> Str {
  if is_repeat { repeat_button } else { ruling_button }
}

test "Same again sends her to New ruling for a milder response, and the form offers one" {
  play(() => {
    team = orderly_book()
    team.record_the_bot()
    tab = begin_repeat(team.ann, 5)
    expect record(tab, repeat_button)
      == "Case 1 was at least as bad, and got “Warning”. Write why this one calls for more, or give a milder response under “New ruling”. As it is, it will go for review."

    tab.click("New ruling")
    fill_in(tab, "Ban", places: "0???")
    expect record(tab)
      == "Case 1 was at least as bad, and got “Warning”. Write why this one calls for more, or choose a milder response. As it is, it will go for review."
  })
}

test "on both forms, a title is refused for what's wrong with it" {
  play(() => {
    (team, is_repeat) = (orderly_book(), each(false, true))
    tab = if is_repeat { begin_repeat(team.ann, 2) } else { team.ann.open_tab("/") }
    if not is_repeat { tab.click("Warning") }
    for (title, why) in [
      ("🤬", "A title needs a letter or a digit."),
      ("…", "A title needs a letter or a digit."),
      ("x".repeat(121)[..], "Sum up the report in up to 120 characters."),
    ] {
      tab.type(title_field, title)
      expect record(tab, button_of(is_repeat)) == why and team.total() == 4
    }
  })
}

test "she's pointed to a milder response just if there's one to be had, and to where it is" {
  set_time_limit(2m)
  play(() => {
    admin = admin_with_guide()
    _ = admin.send(ruling("1???", "Post removed"))
    _ = admin.send(ruling("1???", "One-day mute", reason: "Because."))
    retired: List<Int> = each([], [0], [1], [0, 1])
    revise(admin, it => {
      for rung in retired { it.ladder[rung].is_retired = true }
    })

    is_repeat = each(false, true)
    tab = if is_repeat { begin_repeat(admin, 2) } else { admin.open_tab("/") }
    if not is_repeat { click_all(tab, ["Harm: Hurtful", "One-day mute"]) }
    tab.type(title_field, "Insults")
    (told, has_milder) = (record(tab, button_of(is_repeat)), retired.size < 2)
    expect told.contains("Write why this one calls for more")
    expect told.contains("choose a milder response") == (has_milder and not is_repeat)
    expect told.contains("a milder response under “New ruling”") == (has_milder and is_repeat)
  })
}

test "whatever is typed, a refusal speaks of its length or of letters just if that's the trouble" {
  set_time_limit(2m)
  play(() => {
    (path, field, limit) = each(("/", title_field, 120), ("/guide/edit", "Name of factor 1", 60))
    tab = orderly_book().admin.open_tab("{path}")
    if path == "/" { tab.click("Warning") }
    for piece in ["🤬", "…", " ", "\u{200b}", "x", "字", "7 "] {
      for count in [1, limit + 1] {
        (text, is_written) = (piece.repeat(count), piece is "x" | "字" | "7 ")
        if is_written and count == 1 { continue }
        tab.type(field, "")
        tab.paste(field, text)
        told = record(tab, if path == "/" { ruling_button } else { "Publish" })
        expect told.contains("needs a letter or a digit") == not is_written
        expect told.contains("up to {limit} characters") == is_written
      }
    }
  })
}
