// Every screen fits a phone, and can be read, however long the names are.
import calls { Edit }
import test_tabs { BrowserTab, css }
import server/scenarios
import ../account
import ../editions { revise }
import ../main { play }
import ../reviews
import ../sample { orderly_book }
import ./same_again { begun, record_button }

with scenarios, test_tabs

fn is_too_wide(tab: BrowserTab) -> Bool { tab.overflows_horizontally(css("html")) }

test "a long response, long factors and a long moderator's name each fit a phone" {
  set_time_limit(2m)
  play(() => {
    team = orderly_book()
    revise(team.admin, it => {
      it.ladder[3].name = "One-week suspension from all voice channels"
      it.factors[0].name = "Persönlichkeitsrechtsverletzung"
      it.factors[1].name = "Wiederholungswahrscheinlichkeit"
    })

    _ = team.bo.send(
      Server.account.rename(Edit.of("Bo", "María de los Ángeles Fernández-Villaverde"))
    )
    team.bo.send(Server.reviews.ask(2, "Please look."))
    tab = begun(team.ann, 4, "Threats in the lounge")
    tab.resize(each(390, 360), 740)
    tab.click(record_button)

    expect tab.texts(css(".list li"))
      == ["Threats in the lounge Case 5 · Ann One-week suspension from all voice channels"]
    expect tab.bounding_box(css(".list a")).height < 25.0  // which is one line
    expect not tab.overflows_horizontally(css(".list li, .list small")) and not is_too_wide(tab)

    tab.visit("/cases/5")
    expect not tab.overflows_horizontally(css(".ratings dt")) and not is_too_wide(tab)
    tab.visit("/review")
    expect not is_too_wide(tab)
    tab.visit("/")
    tab.click(css("summary", showing: "Case 5"))
    expect not is_too_wide(tab)
  })
}
