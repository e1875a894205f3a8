import test_tabs { BrowserTab, css }
import server/scenarios { wait }
import ../helpers/books { Team, orderly_book, sample_book }
import ../helpers/requests { admin_with_guide, overturned, revise, ruling }
import ../main { play }

with scenarios, test_tabs

// Cases 7 to 9 are harsher, though 9 is overturned along with 6 and 1, and case 10 is milder.
fn busy_book() -> Team {
  team = sample_book()
  for _ in 7..=9 {
    _ = team.ann.send(ruling("0000", "Ban", "Spam", reason: "It's a café's bot."))
  }

  _ = team.bo.send(ruling("3222", "Warning", "Stalking"))
  for number in [9, 6, 1] { overturned(team.admin, number) }
  team
}

fn numbers_on(tab: BrowserTab) -> Text { tab.texts(css(".case-number")).join(" ") }

test "the book lists the newest case first, and counts each case once" {
  play(() => {
    tab = busy_book().ann.open_tab("/cases")
    expect numbers_on(tab) == "10 9 8 7 6 5 4 3 2 1"
    expect tab.texts(css(".stats > div"))
      == ["Consistent with precedent 4", "Harsher, with a reason 2", "Milder 1", "Overturned 3"]
    expect tab.texts(css("tbody tr"))[..2] == [
      "10 Stalking Warning Milder In review Bo Mar 2, 2027",
      "9 Spam Ban Harsher Overturned Ann Mar 2, 2027",
    ]
    tab.click("10 Stalking")
    expect tab.address() == "/cases/10"
  })
}

test "the book is searched by words and numbers, filtered, sorted and paged" {
  play(() => {
    tab = busy_book().ann.open_tab("/cases")
    for (query, expected) in [
      ("search=CAFE+spam", "9 8 7"),
      ("search=4", "4"),
      ("filter=fit:harsher,status:in_review", "8 7"),
      ("filter=response:103,response:104", "6 5 3"),
      ("sort=response", "1 10 2 3 6 5 4 7 8 9"),
      ("sort=ruled_at&page=2&page_size=4", "5 6 7 8"),
    ] {
      tab.visit("/cases?{query}")
      expect numbers_on(tab) == expected
    }
  })
}

test "the search takes each word as it's typed" {
  play(() => {
    team = orderly_book()
    _ = team.bo.send(ruling("0???", "Warning", "Spam by O’Brien"))
    tab = team.ann.open_tab("/cases")
    for (search, expected) in [
      ("5", "5"),
      ("case 5", ""),
      ("#5", ""),
      ("spam", "5"),
      ("spam,", ""),
      (`"Spam by"`, ""),
    ] {
      tab.type("Search", search)
      wait(1s)
      expect numbers_on(tab) == expected
    }
  })
}

test "the book is sorted by the ladder as it is today" {
  play(() => {
    team = sample_book()
    revise(team.admin, it => it.ladder.reverse())
    expect numbers_on(team.ann.open_tab("/cases?sort=response")) == "4 5 3 6 2 1"
  })
}

test "the book's controls find one moderator's cases" {
  play(() => {
    tab = busy_book().ann.open_tab("/cases")
    tab.click(css("button", text: "Moderator"))
    tab.click("Bo")
    expect numbers_on(tab) == "10 6 4 2"
    tab.type("Search", "home")
    wait(1s)
    expect numbers_on(tab) == "4"
  })
}

test "an empty book says so" {
  play(() => {
    tab = admin_with_guide().open_tab("/cases")
    expect tab.is_visible("No rulings yet. The first will set the precedent.")
  })
}
