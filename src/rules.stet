// What each rule in `State.rules` means. Each function says whether one change keeps its rule.
import server/private_rows
import server/saved_state { Tx }
import ../share/guide { Guide }
import ./precedent { Ruling }
import ./roles { Role }
import ./state { State, team }

fn is_administrator(tx: Tx) -> Bool { tx.role >= Role.administrator.rank() }

pub fn names_are_own(before: State, after: State, tx: Tx) -> Bool {
  is_administrator(tx) or after.names.all_changes(before.names, (id, _, _) => id == tx.user_id)
}

// ## The guide

pub fn editions_are_added_by_administrators(before: State, after: State, tx: Tx) -> Bool {
  after.editions.all_changes(before.editions, (number, old_edition, _) => {
    is_administrator(tx) and old_edition is none and number == before.editions.size() + 1
  })
}

pub fn guide_is_usable(before: State, after: State) -> Bool {
  after.editions.all_new_values(before.editions, it => it.guide, guide => guide.problem() is none)
}

pub fn guide_keeps_used_parts(before: State, after: State) -> Bool {
  after.editions.all_new_values(
    before.editions,
    it => it.guide,
    guide => {
      after.rulings.all().values().all(it => guide.missing_part(it.ratings, it.response_id) is none)
    },
  )
}

// ## New rulings

fn all_new_rulings(before: State, after: State, rule: fn(Int, Ruling) -> Bool) -> Bool {
  after.rulings.all_changes(before.rulings, (number, old_ruling, new_ruling) => {
    ruling = new_ruling else return true
    old_ruling is not none or rule(number, ruling)
  })
}

// This allows one for each change, so the rulings before it are just those in `before`.
pub fn ruling_is_next_and_own(before: State, after: State, tx: Tx) -> Bool {
  all_new_rulings(before, after, (number, ruling) => {
    number == before.rulings.size() + 1
      and ruling.number == number
      and ruling.moderator_id == tx.user_id
      and after.reports.has(number)
  })
}

pub fn ruling_is_offered(before: State, after: State) -> Bool {
  all_new_rulings(before, after, (_, it) => after.guide().offers(it.ratings, it.response_id))
}

pub fn harsher_ruling_has_reason(before: State, after: State) -> Bool {
  all_new_rulings(before, after, (number, ruling) => {
    has_reason(after, number)
      or not is_harsher_than_any(before.guide(), ruling, before.rulings.all().values())
  })
}

// This follows the spec's words, and on purpose doesn't use the range that moderators are shown.
fn is_harsher_than_any(guide: Guide, ruling: Ruling, earlier: [Ruling]) -> Bool {
  earlier.any(other => {
    other.status != :overturned
      and guide.is_no_worse(ruling.ratings, other.ratings)
      and guide.rung(ruling.response_id) > guide.rung(other.response_id)
  })
}

fn has_reason(db: State, number: Int) -> Bool {
  stored = db.reports.get(number) else return false
  stored.read(private_rows.read_as(team)) is some(report) and report.reason is not none
}

// ## Saved cases

pub fn cases_are_fixed(before: State, after: State) -> Bool {
  after.rulings.all_old_rows(before.rulings, _ => false)
    and after.reports.all_old_rows(before.reports, _ => false)
}
