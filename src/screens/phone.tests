import test_tabs { BoundingBox, css }
import server/scenarios { wait }
import ../../share/writing { Statement, Title }
import ../helpers/books { orderly_book, sample_book }
import ../helpers/requests { marked, ruling }
import ../helpers/screens { repeat_button, title_field }
import ../main { play }

test "no screen is wider than a phone, even with a long link for a title"
    with scenarios, test_tabs {
  set_time_limit(2m)
  play(() => {
    team = sample_book()
    link = "https://forum.example/{"w".repeat(90)}"
    _ = team.ann.send(ruling("0000", "Ban", Title.of(link) else never, reason: Statement.of(link)))
    marked(team.admin, 3, Statement.of(link) else never)
    tab = team.admin.open_tab("/")
    tab.resize(360, 740)
    for address in [
      "/", "/cases", "/cases/1", "/cases/3", "/cases/7", "/review", "/review/disagreements",
      "/guide", "/guide/edit", "/people",
    ] {
      tab.visit("{address}")
      expect not tab.overflows_horizontally(css("html"))
    }
  })
}

test "the range and the ladder come straight after the ratings on a phone, and beside them on a desk"
    with scenarios, test_tabs {
  set_time_limit(2m)
  play(() => {
    tab = sample_book().ann.open_tab("/")
    parts = [
      css("section", showing: "How serious"),
      css("aside"),
      css("[aria-label='Earlier cases']"),
    ]

    tab.resize(360, 740)
    [ratings, ruling_box, earlier] = parts.map(it => tab.bounding_box(it)) else never
    expect is_just_below(ruling_box, ratings) and is_just_below(earlier, ruling_box)

    tab.resize(1280, 700)
    [left, right, below] = parts.map(it => tab.bounding_box(it)) else never
    expect is_just_below(below, left) and right.x > left.x + left.width and right.y < left.y
  })
}

test "Same again fits a phone, and the new case's number is in sight with the next one's title"
    with scenarios, test_tabs {
  set_time_limit(2m)
  play(() => {
    team = orderly_book()
    team.record_the_child()
    tab = team.ann.open_tab("/cases/2")
    tab.resize(360, 740)
    expect not tab.overflows_horizontally(css("html"))
    tab.click("Same again")
    tab.paste(title_field, "https://forum.example/{"w".repeat(90)}")
    tab.type("Reason", "A raid.")

    // A phone may drop the page while she copies a name from another app.
    wait(5s)
    tab.reload()
    tab.click(repeat_button)
    wait(1s)
    expect not tab.overflows_horizontally(css("html"))
    (top, bottom) = (tab.bounding_box(css(".shell > header")), tab.bounding_box(css("nav")))
    for box in [tab.bounding_box(css(".alert.success")), tab.bounding_box(title_field)] {
      expect top.y + top.height <= box.y and box.y + box.height <= bottom.y
    }
  })
}

fn is_just_below(lower: BoundingBox, upper: BoundingBox) -> Bool {
  lower.x == upper.x and 0.0 < lower.y - (upper.y + upper.height) < 30.0
}
