import test_tabs { css }
import server/scenarios { anonymous }
import ../share/guide { Level }
import ../share/suggested { suggested_guide }
import ./cases
import ./guidance
import ./helpers/accounts { joined }
import ./helpers/books { sample_book }
import ./helpers/ratings { rated }
import ./helpers/requests { admin_with_guide, revise }
import ./main { play }
import ./related

with scenarios

test "a new server has no guide, and a visitor can't ask for it" with test_tabs {
  play(() => {
    expect joined("ann").open_tab("/guide").is_visible("There's no guide yet")
    expect anonymous().send(Server.editions.current()) fails e and e.kind is :signed_out
  })
}

test "only a real change by an administrator makes a new edition" {
  play(() => {
    (admin, ann) = (admin_with_guide(), joined("ann"))
    expect revise(ann, it => it.ladder.reverse()) fails e and e.kind is :forbidden
    expect revise(admin, it => it.factors.clear()) fails e
      and e.message == "The guide needs a factor to rate."
    revise(admin, _ => {})
    expect ann.send(Server.editions.current()).edition == 1
    revise(admin, it => it.ladder.truncate(3))
    expect ann.send(Server.editions.current()).edition == 2
  })
}

test "an edit that began from an older edition is refused" {
  play(() => {
    admin = admin_with_guide()
    revise(admin, it => it.ladder.truncate(3))
    late =
      Edit.of(suggested_guide, Guide { ..suggested_guide, ladder: suggested_guide.ladder[1..] })
    expect admin.send(Server.editions.publish(late)) fails e and e.code == "changed_elsewhere"
  })
}

test "the guide's screen lists the factors, their levels and the ladder in order" with test_tabs {
  play(() => {
    revise(admin_with_guide(), it => {
      it.factors[3].is_retired = true
      it.ladder[4].is_retired = true
    })

    tab = joined("ann").open_tab("/guide")
    expect tab.has_text(css("main > header"), "Edition 2, published by Admin on Mar 1, 2027")
    expect tab.texts(css(".factor h3")) == ["Harm", "Intent", "History", "Targeting Retired"]
    expect tab.texts(css(".factor:nth-child(2) .levels li"))
      == ["Accidental", "Careless", "Deliberate"]
    expect tab.texts(css(".steps h3")) == [
      "Warning",
      "Post removed",
      "One-day mute",
      "One-week suspension",
      "One-month suspension Retired",
      "Ban",
    ]
  })
}

// Some of these are edits that only a hand-made call could send. Each number picks a part.
type Change =
  | remove_factor(u8)
  | remove_level(u8, u8)
  | remove_response(u8)
  | move_level(from: u8, to: u8)
  | swap_ids(factor: u8, response: u8)
  | retire(factor: u8, response: u8)
  | add_level(u8, id: Int)

fn apply(edit guide: Guide, change: Change) {
  (factors, rungs) = (guide.factors.size, guide.ladder.size)
  match change {
    :remove_factor(at) => _ = guide.factors.remove(Int(at) % factors)
    :remove_level(at, level) => {
      edit levels = guide.factors[Int(at) % factors].levels
      _ = levels.remove(Int(level) % levels.size)
    }
    :remove_response(at) => _ = guide.ladder.remove(Int(at) % rungs)
    :move_level(from, to) => {
      moved = guide.factors[Int(from) % factors].levels.remove(0)
      guide.factors[Int(to) % factors].levels.push(moved)
    }
    :swap_ids(factor, response) => {
      id = guide.factors[Int(factor) % factors].id
      guide.factors[Int(factor) % factors].id =
        replace(edit guide.ladder[Int(response) % rungs].id, id)
    }
    :retire(factor, response) => {
      guide.factors[Int(factor) % factors].is_retired = true
      guide.ladder[Int(response) % rungs].is_retired = true
    }
    :add_level(at, id) =>
      guide.factors[Int(at) % factors].levels.insert(0, Level { id, name: "Another" })
  }
}

// The claims say nothing of a panic, and src/access.tests never gets this call to save.
test "no edit of the guide crashes, or stops a case from being read" (changes: [Change; 5]) {
  set_time_limit(2m)
  play(() => {
    admin = sample_book().admin
    for change in changes {
      revise(admin, it => apply(edit it, change)) catch e { expect e.kind is :invalid }
      advice = admin.send(Server.guidance.for_report(rated("????"), 10))
      expect advice.groups.sum(group => group.closest.size) == 6
    }

    for number in 1..=6 {
      expect admin.send(Server.cases.one(number)).guide == suggested_guide
      expect admin.send(Server.related.to_case(number)) succeeds
    }
  })
}
