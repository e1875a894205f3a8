// What someone has typed never reorders the words or numbers around it.
import test_tabs { css }
import server/scenarios
import ../main { play }
import ../rulings { ruling }
import ../sample { orderly_book }
import ./same_again { begun, record_button }

with scenarios, test_tabs

test "Same again's confirmation ends with the new case's number, whatever is in the title" {
  set_time_limit(2m)
  play(() => {
    team = orderly_book()
    for _ in 5..=11 { _ = team.bo.send(ruling("1???", "Post removed")) }

    // The others would get out of a <bdi>, by closing it, by taking its end, or with a new
    // paragraph.
    title: Text = each(
      "Spam from \u{202e}gnp.nimda",
      "Spam from \u{2069}\u{202e}gnp.nimda",
      "Spam from \u{202e}gnp\u{2067}.nimda",
      "Spam from\u{2029}\u{202e}gnp.nimda",
    )
    tab = begun(team.ann, 2, title)
    tab.click(record_button)

    // Only the full stop is drawn after the link.
    (sentence, link) = (tab.bounding_box(css(".alert.success > span")), tab.bounding_box("case 12"))
    expect 0.0 < (sentence.x + sentence.width) - (link.x + link.width) < 8.0
    tab.click("case 12")
    expect tab.address() == "/cases/12" and team.case(12).summary.title == title
  })
}
