import test_tabs { BrowserTab, css }
import server/scenarios { wait }
import ../helpers/books { orderly_book }
import ../helpers/requests { admin_with_guide, call_for, marked, overturned, revise, ruling }
import ../helpers/screens { fill_in }
import ../main { play }

with scenarios, test_tabs

const address = "/review/disagreements"

// Each case's number, and how many it disagrees with.
fn listed(tab: BrowserTab) -> List<(Int, Int)> {
  wait(1s)
  figures =
    tab.texts(css(".list small")).flat_map(it => it.words().list().filter_map(w => w.to_int()))
  List.filled_by(figures.size / 2, at => (figures[2 * at], figures[2 * at + 1]))
}

fn with_one_each(numbers: [Int]) -> List<(Int, Int)> { numbers.map(number => (number, 1)) }

test "the form's disagreement leads to the ruling behind it, and marking that empties the list" {
  play(() => {
    team = orderly_book()
    team.record_the_bot()
    tab = team.ann.open_tab("/")
    fill_in(tab)
    tab.click("Earlier rulings disagree")
    expect listed(tab) == [(5, 4)] + with_one_each([4, 3, 2, 1])
    expect tab.texts(css(".list li"))[0] == "The bot Case 5 · Bo Ban Disagrees with 4"
    tab.click("The bot")
    expect tab.address() == "/cases/5"

    tab.back()
    marked(team.admin, 5)
    expect listed(tab).is_empty() and tab.is_visible("No rulings disagree")
    tab.back()
    expect tab.value("What was reported?") == "Name-calling" and tab.is_checked("Harm: Hurtful")
  })
}

test "Review leads to the list, which follows rulings as they're recorded and overturned" {
  play(() => {
    team = orderly_book()
    tab = team.ann.open_tab("/review")
    tab.click("Rulings that disagree")
    expect tab.is_visible("No rulings disagree")
    team.record_the_child()
    expect listed(tab) == [(5, 3)] + with_one_each([4, 3, 2])
    expect not tab.is_visible("No rulings disagree") and not tab.is_visible("Show more")
    overturned(team.admin, 5)
    expect listed(tab).is_empty()
  })
}

test "a ruling that's made a precedent again disagrees with those that were saved meanwhile too" {
  play(() => {
    team = orderly_book()
    team.record_the_bot()
    _ = team.ann.send(ruling("1???", "Post removed"))
    marked(team.admin, 5)
    _ = team.ann.send(ruling("1???", "Post removed"))
    team.admin.send(call_for(team.admin, :make_precedent, 5))
    expect listed(team.ann.open_tab(address)) == [(5, 6)] + with_one_each([7, 6, 4, 3, 2, 1])
  })
}

test "an open list goes by the guide as it is today" {
  play(() => {
    team = orderly_book()
    tab = team.ann.open_tab(address)
    revise(team.admin, it => it.ladder.swap(1, 2))
    expect listed(tab) == with_one_each([3, 2])
  })
}

test "a long list is shown 25 at a time" {
  play(() => {
    team = orderly_book()
    team.record_the_bot()
    for _ in 6..=35 { _ = team.ann.send(ruling("0???", "Warning")) }
    tab = team.ann.open_tab(address)
    first: List<(Int, Int)> = [(5, 34)] + with_one_each(List.filled_by(24, at => 35 - at))
    expect listed(tab) == first and tab.is_visible("These are the first 25 of 35.")
    tab.click("Show more")
    expect listed(tab) == first + with_one_each([11, 10, 9, 8, 7, 6, 4, 3, 2, 1])
    expect not tab.is_visible("Show more")
  })
}

test "an empty book has no disagreements" {
  play(() => {
    expect admin_with_guide().open_tab(address).is_visible("No rulings disagree")
  })
}
