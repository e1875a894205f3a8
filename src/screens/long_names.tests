// Every screen fits a phone, and can be read, however long the names are.
import calls { Edit }
import test_tabs { BrowserTab, css, open_blank_tab }
import server/scenarios { wait }
import ../account
import ../helpers/accounts { sign_in_by_form }
import ../helpers/books { crowded_book, orderly_book }
import ../helpers/requests { revise, ruling }
import ../helpers/screens { begin_repeat, repeat_button, title_field }
import ../main { play }
import ../reviews

with scenarios, test_tabs

fn is_too_wide(tab: BrowserTab) -> Bool { tab.overflows_horizontally(css("html")) }

test "a long response, long factors and a long moderator's name each fit a phone" {
  set_time_limit(2m)
  play(() => {
    team = orderly_book()
    revise(team.admin, it => {
      it.ladder[3].name = "One-week suspension from all voice channels"
      it.factors[0].name = "Persönlichkeitsrechtsverletzung"
      it.factors[1].name = "Wiederholungswahrscheinlichkeit"
    })

    _ = team.bo.send(
      Server.account.rename(Edit.of("Bo", "María de los Ángeles Fernández-Villaverde"))
    )
    team.bo.send(Server.reviews.ask(2, "Please look."))
    tab = begin_repeat(team.ann, 4, "Threats in the lounge")
    tab.resize(each(390, 360), 740)
    tab.click(repeat_button)

    expect tab.texts(css(".list li"))
      == ["Threats in the lounge Case 5 · Ann One-week suspension from all voice channels"]
    expect tab.bounding_box(css(".list a")).height < 25.0  // which is one line
    expect not tab.overflows_horizontally(css(".list li, .list small")) and not is_too_wide(tab)

    tab.visit("/cases/5")
    expect not tab.overflows_horizontally(css(".ratings dt")) and not is_too_wide(tab)
    tab.visit("/review")
    expect not is_too_wide(tab)
    tab.visit("/")
    tab.click(css("summary", showing: "Case 5"))
    expect not is_too_wide(tab)
  })
}

// ## With the longest of everything

// Text of this many characters, as one word or as several. Each number gives a different one.
fn longest(size: Int, number: Int, word: Str) -> Text {
  Text("{number}{word.repeat(size)}".first_bytes(size))
}

// Nothing spills out of its place or is cut off, and no text is squeezed into a narrow column.
fn expect_readable(tab: BrowserTab, width: Int) {
  // A row's menu overhangs its cell by design, and a case's number is as tall as its title.
  tags = "h1, h2, h3, p, li, dt, dd, th, td, label, legend, summary, a, small, strong, span"
  texts = css("main :is({tags}):not(td:has(button), .case-number, .sr-only, :empty)")
  expect not is_too_wide(tab) and not tab.overflows_horizontally(texts)
  for box in tab.bounding_boxes(texts) {
    expect 0.0 <= box.x and box.x + box.width <= F64(width)
    expect box.width > 70.0 or box.height < 65.0
  }
}

test "every screen can be read with the longest names, in one word or in many" {
  set_time_limit(5m)
  play(() => {
    (word, width) = (each("W", "Word "), each(360, 412, 1024))
    team = crowded_book((size, number) => longest(size, number, word))
    tab = open_blank_tab()
    if width < 500 { tab.add_touch_screen() }  // which makes the text larger
    tab.visit("/")
    tab.resize(width, 740)
    sign_in_by_form(tab, "admin", "a-password")

    // The form has a refusal that names a response, and a new case opened for comparison.
    tab.type(title_field, "Insults")
    for control in [css("[aria-label*=': 12']"), css("[value='106']"), "Record the ruling"] {
      tab.click(control)
    }

    _ = team.ann.send(ruling("1???", "Ban", reason: "Because.", edition: 2))
    wait(1s)
    tab.click(css("summary", showing: "Just saved"))
    expect_readable(tab, width)

    tab.visit("/cases")
    tab.click(css("button", text: "Moderator"))
    expect_readable(tab, width)

    for address in [
      "/cases", "/cases/2", "/cases/6", "/cases/9/again", "/review", "/review/disagreements",
      "/guide", "/guide/edit", "/people", "/account", "/cases/7",
    ] {
      tab.visit("{address}")
      expect_readable(tab, width)
    }

    tab.click("Same again")
    tab.type(title_field, "Insults")
    tab.click(repeat_button)
    expect_readable(tab, width)
  })
}
