// A ruling is stopped just once if it's harsher, or needs a reason, only because of cases that were
// saved after it was begun.
import test_tabs { css }
import server/scenarios { wait }
import ../../share/suggested { suggested_guide }
import ../cases
import ../helpers/books { Team, empty_book, orderly_book }
import ../helpers/requests { call_for, marked, overturned, revise, ruling }
import ../helpers/screens { Whereabouts, fill_in, outcome_on, record, ruling_button, while_away }
import ../main { play }

with scenarios, test_tabs

// Case 1 is dangerous, and got a one-day mute.
fn book_of_one() -> Team {
  team = empty_book()
  _ = team.admin.send(ruling("3???", "One-day mute"))
  team
}

fn overtake(team: Team, places: Str = "2???", response: Str = "Post removed") {
  _ = team.bo.send(ruling(places, response))
  wait(1s)
}

fn stop_for(number: Int, response: Str) -> Text {
  "Case {number} was saved after you began this. It was at least as bad, and got “{response}”. Check that your reason says why this one calls for more, and record it again."
}

const like_case_1 = "Same as case 1"
const saved_as_harsher = "In review, One-day mute Harsher"

test "a reason that was written before a colleague's milder ruling has to be checked" {
  play(() => {
    team = book_of_one()
    tab = team.ann.open_tab("/")
    fill_in(tab, "One-day mute", like_case_1)
    overtake(team)
    expect record(tab) == stop_for(2, "Post removed")
    expect team.ann.send(Server.cases.counts()).total == 2
    expect record(tab) == saved_as_harsher and tab.address() == "/cases/3"
    expect tab.is_visible(like_case_1)
  })
}

test "being refused for a missing reason counts as the stop" {
  play(() => {
    team = book_of_one()
    tab = team.ann.open_tab("/")
    fill_in(tab, "One-day mute")
    overtake(team)
    expect record(tab).starts_with("Case 2 was at least as bad, and got “Post removed”. Write why")
    tab.type("Reason", "They were warned today.")
    expect record(tab) == saved_as_harsher
  })
}

test "a ruling that was already harsher, or that isn't harsher now, isn't stopped" {
  play(() => {
    (response, places, bos_response, expected) = each(
      ("Ban", "2???", "Post removed", "In review, Ban Harsher"),
      ("One-day mute", "0???", "Warning", "Stands, One-day mute In range"),
      ("Warning", "0???", "Post removed", "In review, Warning Milder"),
    )
    team = book_of_one()
    tab = team.ann.open_tab("/")
    fill_in(tab, response, like_case_1)
    overtake(team, places, bos_response)
    expect record(tab) == expected
  })
}

test "a ruling that's begun after a colleague's isn't stopped, even on a screen that was open" {
  play(() => {
    team = book_of_one()
    tab = team.ann.open_tab("/")
    overtake(team)
    fill_in(tab, "One-day mute", like_case_1)
    expect record(tab) == saved_as_harsher
  })
}

// ## Wherever its moderator was

test "putting a ruling aside neither skips the stop nor repeats it, and loses nothing" {
  set_time_limit(2m)
  play(() => {
    team = book_of_one()
    overturned(team.admin, team.bo.send(ruling("????", "Warning")))
    first = team.ann.open_tab(each("/", "/cases/2/again"))
    fill_in(first, "One-day mute", like_case_1)
    second = while_away(team.ann, first, each(Whereabouts.all), () => overtake(team))
    expect second.value("What was reported?") == "Name-calling"

    // She leaves as soon as she's stopped.
    second.click(ruling_button)
    expect outcome_on(second) == stop_for(3, "Post removed")
    third =
      while_away(team.ann, second, each(Whereabouts.all), () => overtake(team, "0???", "Warning"))
    expect record(third) == saved_as_harsher
    saved = team.ann.send(Server.cases.one(5))
    expect saved.summary.title == "Name-calling" and saved.ratings.values() == [12]
    expect saved.reason == like_case_1
  })
}

test "a colleague's ruling that arrives while hers is on its way stops it once" {
  play(() => {
    team = book_of_one()
    tab = team.ann.open_tab("/")
    fill_in(tab, "One-day mute", like_case_1)
    tab.set_network(each(:late_request(2s), :lost_request(1)))
    tab.click("Record the ruling")
    overtake(team)
    wait(30s)
    tab.set_network(:ok)
    expect tab.texts(css(".field-error")) == [stop_for(2, "Post removed")]
    expect record(tab) == saved_as_harsher
  })
}

test "a stop for something else doesn't count, since it didn't tell her of the case" {
  play(() => {
    team = book_of_one()
    tab = team.ann.open_tab("/")
    if each(true, false) {
      fill_in(tab, "Ban")
      expect record(tab).starts_with("Case 1 was at least as bad")
      fill_in(tab, "One-day mute", like_case_1)
      overtake(team)
    } else {
      fill_in(tab, "One-day mute", like_case_1)
      overtake(team)
      revise(team.admin, it => it.ladder.truncate(5))
      wait(1s)
      _ = record(tab)
      expect tab.screen().contains("The guide has changed")
    }

    expect record(tab) == stop_for(2, "Post removed")
    expect record(tab) == saved_as_harsher
  })
}

test "a new edition and a new case each stop a ruling that was put aside once" {
  play(() => {
    team = book_of_one()
    first = team.ann.open_tab("/")
    fill_in(first, "One-day mute", like_case_1)
    tab = while_away(team.ann, first, :tab_closed, () => {
      overtake(team)
      revise(team.admin, it => it.ladder.truncate(5))
    })

    for control in ["Continue here", "Record the ruling"] { tab.click(control) }
    expect tab.screen().contains("The guide has changed")
    expect record(tab) == stop_for(2, "Post removed")
    expect record(tab) == saved_as_harsher
  })
}

test "after a stop, a still newer case stops her only if it alone makes her ruling harsher" {
  play(() => {
    team = book_of_one()
    tab = team.ann.open_tab("/")
    fill_in(tab, "One-day mute", like_case_1)
    overtake(team)
    expect record(tab) == stop_for(2, "Post removed")
    is_softened = each(false, true)
    if is_softened { tab.click("Post removed") }
    overtake(team, "2???", "Warning")
    if is_softened { expect record(tab) == stop_for(3, "Warning") }
    expect record(tab).ends_with("Harsher") and tab.address() == "/cases/4"
  })
}

test "a ruling that's cleared is begun afresh, whatever she had written or taken back" {
  play(() => {
    team = book_of_one()
    tab = team.ann.open_tab("/")
    match each("written", "erased", "unrated") {
      "written" => fill_in(tab, "One-day mute", like_case_1)
      "erased" => for title in ["Name", ""] { tab.type("What was reported?", title) }
      else => for level in ["Harm: Hurtful", "Harm: Unknown"] { tab.click(level) }
    }

    for button in ["Start over", "Clear it"] { tab.click(button) }
    overtake(team)
    fill_in(tab, "One-day mute", like_case_1)
    expect record(tab) == saved_as_harsher
  })
}

test "any first edit begins a ruling, and pressing Record on a form with none doesn't" {
  play(() => {
    team = book_of_one()
    overturned(team.admin, team.bo.send(ruling("?11?", "Ban")))
    tab = team.ann.open_tab(each("/", "/cases/2/again"))
    first_move = each("Harm: Hurtful", "One-day mute", "Record the ruling")
    tab.click(first_move)
    overtake(team, "222?")
    fill_in(tab, "One-day mute", like_case_1)
    expect record(tab)
      == if first_move == "Record the ruling" {
        saved_as_harsher
      } else {
        stop_for(3, "Post removed")
      }
  })
}

test "a draft from a release that didn't note when it was begun is stopped too" {
  play(() => {
    team = book_of_one()
    tab = team.ann.open_tab("/")
    fill_in(tab, "One-day mute", like_case_1)
    wait(5s)
    tab.click("Case book")
    for key in tab.stored_keys(:unsent) {
      draft = tab.stored(:unsent, key) else never
      from = draft.find_bytes(`[["last_known_case"]`) else panic("it's among the draft's edits")
      to = draft.find_bytes(`[["title"]`) else panic("that's the next edit")
      tab.store(:unsent, key, draft[..from] + draft[to..])
    }

    overtake(team)
    tab.visit("/")
    tab.type("Details", "In the help channel.")
    expect record(tab) == stop_for(2, "Post removed")
    expect record(tab) == saved_as_harsher
  })
}

// That's how it is for a change to the guide, too.
test "a ruling is begun by its first edit, and if that's erased, lasts only as long as its screen" {
  play(() => {
    team = book_of_one()
    tab = team.ann.open_tab("/")
    for title in ["Name", ""] { tab.type("What was reported?", title) }
    overtake(team)
    is_reloaded = each(false, true)
    if is_reloaded { tab.reload() }
    expect not tab.screen().contains("You typed this earlier")
    fill_in(tab, "One-day mute", like_case_1)
    expect record(tab) == if is_reloaded { saved_as_harsher } else { stop_for(2, "Post removed") }
  })
}

// ## With exceptions

fn exception_stop_for(number: Int, response: Str) -> Text {
  stop_for(number, response).replace("Case {number}", "Case {number}, an exception,")
}

fn except_the_child(team: Team) {
  team.record_the_child()
  marked(team.admin, team.admin.send(Server.cases.counts()).total)
  wait(1s)
}

const saved_in_range = "Stands, Post removed In range"

test "a reason that was written before an exception that calls for it has to be checked, once" {
  play(() => {
    team = orderly_book()
    first = team.ann.open_tab("/")
    fill_in(first, "Post removed", "Same as case 2")
    except_the_child(team)
    first.click(ruling_button)
    expect outcome_on(first) == exception_stop_for(5, "Warning")
    second = while_away(team.ann, first, each(Whereabouts.all), () => wait(1s))
    expect record(second) == saved_in_range and second.address() == "/cases/6"
  })
}

test "being refused for a reason that only an exception calls for counts as the stop" {
  play(() => {
    team = orderly_book()
    tab = team.ann.open_tab("/")
    fill_in(tab, "Post removed")
    except_the_child(team)
    expect record(tab).starts_with("Case 5, an exception, was at least as bad")
    tab.type("Reason", "An adult.")
    expect record(tab) == saved_in_range
  })
}

test "an exception that she knew of doesn't stop her, or lift the stop for a newer precedent" {
  play(() => {
    team = orderly_book()
    except_the_child(team)
    tab = team.ann.open_tab("/")
    fill_in(tab, "Post removed", "Same as case 2")
    if each(false, true) {
      overtake(team, "2???", "Warning")
      expect record(tab) == stop_for(6, "Warning")
      expect record(tab) == "In review, Post removed Harsher"
    } else {
      expect record(tab) == saved_in_range
    }
  })
}

test "a stop for an exception covers that case, and not a precedent that was saved before it" {
  play(() => {
    team = book_of_one()
    tab = team.ann.open_tab("/")
    fill_in(tab, "Post removed", like_case_1)
    overtake(team)
    except_the_child(team)
    expect record(tab) == exception_stop_for(3, "Warning")
    tab.click("One-day mute")
    if each(false, true) {
      team.admin.send(call_for(team.admin, :make_precedent, 3))
    } else {
      expect record(tab) == stop_for(2, "Post removed")
    }

    expect record(tab) == saved_as_harsher
  })
}

test "a stop for an exception covers the exceptions before it, and not a later one" {
  play(() => {
    team = orderly_book()
    tab = team.ann.open_tab("/")
    fill_in(tab, "Post removed", like_case_1)
    for _ in 5..=6 { except_the_child(team) }
    expect record(tab) == exception_stop_for(6, "Warning")
    overturned(team.admin, 6)
    if each(false, true) {
      overturned(team.admin, 5)
      except_the_child(team)
      expect record(tab) == exception_stop_for(7, "Warning")
    }

    expect record(tab) == saved_in_range
  })
}

// ## Whatever colleagues do

type Harm = Int where 0 <= it <= 3
type Rung = Int where 0 <= it <= 3
data Other { harm: Harm, rung: Rung, is_exception: Bool }

fn save_all(team: Team, others: [Other]) {
  for Other { harm, rung, is_exception } in others {
    number =
      team.bo.send(ruling("{harm}???", suggested_guide.ladder[rung].name, reason: "Because."))
    if is_exception { marked(team.admin, number) }
  }

  wait(1s)
}

test "a ruling is stopped just if every case that makes it harsher, or that calls for its reason, is newer" (
  earlier: [Other; 2],
  later: [Other; 3],
  whereabouts: Whereabouts,
) {
  set_time_limit(2m)
  play(() => {
    team = empty_book()
    first = team.ann.open_tab("/")
    save_all(team, earlier)
    fill_in(first, "One-day mute", like_case_1)

    // The cases that are overturned meanwhile.
    gone: List<Int> = each([], [1], [1, 2], [1, 2, 5])
    tab = while_away(team.ann, first, whereabouts, () => {
      for number in gone.filter(it => it <= 2) { overturned(team.admin, number) }
      save_all(team, later)
      if gone.has(5) { overturned(team.admin, 5) }
    })

    // Hers is at the second level of harm, and on the third rung.
    others = earlier[..] + later[..]
    against = [1, 2, 3, 4, 5].filter(
      it => not gone.has(it) and others[it - 1].harm >= 1 and others[it - 1].rung < 2
    )
    precedents = against.filter(it => not others[it - 1].is_exception)
    if [precedents, against].any(it => not it.is_empty() and it.all(n => n > earlier.size)) {
      candidates = if precedents.is_empty() { against } else { precedents }
      named = candidates.min_by(it => (others[it - 1].rung, -it)) else never
      response = suggested_guide.ladder[others[named - 1].rung].name
      expect record(tab)
        == if precedents.is_empty() {
          exception_stop_for(named, response)
        } else {
          stop_for(named, response)
        }
    }

    expect record(tab).ends_with("Harsher") == not precedents.is_empty()
    expect tab.address() == "/cases/6"
  })
}
