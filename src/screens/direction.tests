// What someone has typed never reorders the words or numbers around it.
import test_tabs { BrowserTab, css }
import server/scenarios { wait }
import ../account { UserName }
import ../helpers/accounts { invited }
import ../helpers/books { crowded_book, orderly_book }
import ../helpers/requests { revise, ruling }
import ../helpers/screens { begin_repeat, repeat_button, title_field }
import ../main { play }
import ../people

with scenarios, test_tabs

test "Same again's confirmation ends with the new case's number, whatever is in the title" {
  set_time_limit(2m)
  play(() => {
    team = orderly_book()
    for _ in 5..=11 { _ = team.bo.send(ruling("1???", "Post removed")) }

    // The others would get out of a <bdi>, by closing it, by taking its end, or with a new
    // paragraph.
    title: Text = each(
      "Spam from \u{202e}gnp.nimda",
      "Spam from \u{2069}\u{202e}gnp.nimda",
      "Spam from \u{202e}gnp\u{2067}.nimda",
      "Spam from\u{2029}\u{202e}gnp.nimda",
    )
    tab = begin_repeat(team.ann, 2, title)
    tab.click(repeat_button)

    // Only the full stop is drawn after the link.
    (sentence, link) = (tab.bounding_box(css(".alert.success > span")), tab.bounding_box("case 12"))
    expect 0.0 < (sentence.x + sentence.width) - (link.x + link.width) < 8.0
    tab.click("case 12")
    expect tab.address() == "/cases/12" and team.case(12).summary.title == title
  })
}

// ## On every screen

// All that people have typed in the next test is this letter and a number.
const alef = 'א'

// Whether something that was typed shares this line with other words, and isn't in an isolate.
fn can_be_reordered(line: Str) -> Bool {
  if line.strip_prefix("{alef}") is some(rest) and rest.to_int() is not none { return false }

  var depth = 0
  for character in line.chars {
    if character is '\u{2066}'..='\u{2068}' { depth += 1 }
    if character == '\u{2069}' { depth -= 1 }
    if character == alef and depth == 0 { return true }
  }

  depth != 0
}

fn expect_in_order(tab: BrowserTab) {
  // The parts of a row and of an outcome are each laid out by themselves, and so are initials.
  apart = ".row, .row-link, .outcome, .avatar"
  blocks = "div, p, h1, h2, h3, li, dd, td, th, label, legend, blockquote, small, .row-link"
  lines = css(":is(main, .toast) :not(:has({blocks}), {apart}), .ladder label > span")
  expect tab.texts(lines).filter(line => can_be_reordered(line)) == []
}

fn expect_told(tab: BrowserTab, words: Str) {
  wait(1s)
  expect tab.screen().contains(words)
  expect_in_order(tab)
}

test "on every screen and in every message, right-to-left writing is set apart from what's around it" {
  set_time_limit(5m)
  play(() => {
    team = crowded_book((_, number) => "{alef}{number}")
    tab = team.admin.open_tab("/")
    tab.type(title_field, "{alef}0")
    for control in [css("[aria-label*='{alef}12']"), css("[value='106']")] { tab.click(control) }
    tab.click(css("summary", showing: "Case 7"))
    tab.click("Record the ruling")
    expect_told(tab, "Write why this one calls for more")

    tab.click(css("[aria-label*='{alef}23']"))
    tab.type("Reason", "{alef}0")
    _ = team.bo.send(ruling("12??", "Warning", edition: 2))
    tab.click("Record the ruling")
    expect_told(tab, "was saved after you began this")

    revise(team.admin, it => { it.ladder[0].is_retired = true })
    for address in [
      "/", "/cases", "/cases/2", "/cases/6", "/cases/9/again", "/review", "/review/disagreements",
      "/guide", "/people", "/account", "/cases/7",
    ] {
      tab.visit("{address}")
      expect_in_order(tab)
    }

    tab.click("Same again")
    tab.type(title_field, "{alef}0")
    tab.type("Reason", "{alef}0")
    tab.click(repeat_button)
    expect_told(tab, "Recorded")
    revise(team.admin, it => { it.ladder[5].is_retired = true })
    expect_told(tab, "has been retired")

    tab.visit("/cases")
    tab.click("Filter by Moderator")
    tab.click("{alef}1")
    expect_in_order(tab)
  })
}

test "so it is in the editor's refusals, and when invitations are withdrawn" {
  set_time_limit(2m)
  play(() => {
    team = crowded_book((_, number) => "{alef}{number}")
    tab = team.admin.open_tab("/guide/edit")
    match each("factors", "levels", "responses", "one level", "colleague", "used") {
      "factors" => tab.type("Name of factor 2", "{alef}10")
      "levels" => tab.type("Level 2 of factor 1", "{alef}11")
      "responses" => tab.type("Name of response 2", "{alef}101")
      "one level" => for level in [31, 32] { tab.click("Remove {alef}{level}") }
      "colleague" => {
        tab.type("Name of factor 1", "Damage")
        revise(team.admin, it => { it.factors[0].name = "א”א" })
      }
      else => {
        tab.click("Remove {alef}31")
        _ = team.bo.send(ruling("??0?", "Warning", edition: 2))
      }
    }

    tab.click("Publish")
    expect_told(tab, "”")

    (cy, _) = invited("Cy", :administrator)
    for number in 0..each(1, 2) {
      name = UserName.of("{alef}5{number}") else never
      cy.send(Server.people.invite(name, "{number}@example.com", :moderator))
    }

    tab.visit("/people")
    for control in ["Change cy@example.com", "Disable"] { tab.click(control) }
    expect_told(tab, "withdrawn")
  })
}
