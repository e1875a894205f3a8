// Whoever is stopped or refused can see why, without scrolling.
import test_tabs { BoundingBox, BrowserTab, css }
import server/scenarios { TestClient, wait }
import ../editions { revise }
import ../main { play }
import ../rulings { ruling }
import ../sample { orderly_book }
import ./same_again { title_field }

with scenarios, test_tabs

const record_button = "Record the ruling"

fn bottom(box: BoundingBox) -> F64 { box.y + box.height }

// Whether all of this is in a window of that height, and none of it is behind a bar.
fn is_in_sight(tab: BrowserTab, height: Int, target: Str) -> Bool {
  box = tab.bounding_box(target)
  bars = tab.bounding_boxes(css(".shell > header, .shell nav"))
  0.0 <= box.y and bottom(box) <= F64(height) and not bars.any(bar => bar.overlaps(box))
}

fn is_beside(tab: BrowserTab, target: Str, other: Str) -> Bool {
  (first, second) = (tab.bounding_box(target), tab.bounding_box(other))
  max(first.y - bottom(second), second.y - bottom(first)) < 50.0
}

fn written(moderator: TestClient, width: Int, height: Int, title: Str = "Insults") -> BrowserTab {
  tab = moderator.open_tab("/")
  tab.resize(width, height)
  tab.type(title_field, title)
  for choice in ["Harm: Hurtful", "Post removed"] { tab.click(choice) }
  tab
}

test "on a phone, the stop for a new edition is in sight, by the button" {
  set_time_limit(2m)
  play(() => {
    (team, (height, more_cases)) = (orderly_book(), each((844, 0), (664, 10)))
    for _ in 0..more_cases { _ = team.ann.send(ruling("1???", "Post removed")) }
    tab = written(team.ann, 390, height)
    revise(team.admin, it => { it.ladder[0].name = "Caution" })
    wait(1s)
    tab.click(record_button)

    stop = css(".form-error", showing: "The guide has changed since you began this")
    expect team.total() == 4 + more_cases
    expect is_in_sight(tab, height, stop) and is_in_sight(tab, height, record_button)
    expect is_beside(tab, stop, record_button)
    tab.click(record_button)
    expect tab.address() == "/cases/{5 + more_cases}"
  })
}

test "on a phone with no network, she sees that the server can't be reached" {
  set_time_limit(2m)
  play(() => {
    tab = written(orderly_book().ann, 390, 844)
    tab.set_network(:offline)
    tab.click(record_button)
    wait(40s)
    expect is_in_sight(tab, 844, css(".form-error", showing: "The server can't be reached"))
  })
}

test "on a desk, a missing title comes out from behind the top bar, with its refusal" {
  set_time_limit(2m)
  play(() => {
    tab = written(orderly_book().ann, 1280, 900, title: "")
    tab.scroll_by(css("html"), 0.0, tab.bounding_box(title_field).y - 2.0)
    expect not is_in_sight(tab, 900, title_field)
    tab.click(record_button)
    expect is_in_sight(tab, 900, title_field) and is_in_sight(tab, 900, css(".field-error"))
  })
}
