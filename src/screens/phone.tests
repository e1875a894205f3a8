import test_tabs { css }
import server/scenarios
import ../../share/writing { Statement, Title }
import ../main { play }
import ../reviews { marked }
import ../rulings { ruling }
import ../sample { sample_book }

test "no screen is wider than a phone, even with a long link for a title"
    with scenarios, test_tabs {
  set_time_limit(2m)
  play(() => {
    team = sample_book()
    link = "https://forum.example/{"w".repeat(90)}"
    _ = team.ann.send(ruling("0000", "Ban", Title.of(link) else never, reason: Statement.of(link)))
    marked(team.admin, 3, Statement.of(link) else never)
    tab = team.admin.open_tab("/")
    tab.resize(360, 740)
    for address in [
      "/", "/cases", "/cases/1", "/cases/3", "/cases/7", "/review", "/review/disagreements",
      "/guide", "/guide/edit", "/people",
    ] {
      tab.visit("{address}")
      expect not tab.overflows_horizontally(css("html"))
    }
  })
}
