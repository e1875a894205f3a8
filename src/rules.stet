// What each rule in `State.rules` means. Each function says whether one change keeps its rule.
import server/private_rows
import server/saved_state { Tx }
import ../share/guide { Guide }
import ./person_names { is_legible, mixes_alphabets, person_key }
import ./precedent { Ruling, exceptions_for, range_for }
import ./roles { Role }
import ./state { Remark, State, whole_team }

fn is_administrator(tx: Tx) -> Bool { tx.role >= Role.administrator.rank() }

// ## The team

// Every account is given its name as it's made, so this also refuses any way for a stranger to
// join.
pub fn team_is_chosen_by_administrators(before: State, after: State, tx: Tx) -> Bool {
  after.names.all_changes(before.names, (_, old_name, new_name) => {
    is_administrator(tx) or (old_name is not none and new_name is not none)
  })
}

pub fn names_are_own(before: State, after: State, tx: Tx) -> Bool {
  is_administrator(tx) or after.names.all_changes(before.names, (id, _, _) => id == tx.user_id)
}

pub fn names_are_legible(before: State, after: State) -> Bool {
  after.names.all_changes(before.names, (_, _, new_name) => {
    name = new_name else return true
    is_legible(name)
  })
}

pub fn names_keep_to_one_alphabet(before: State, after: State) -> Bool {
  after.names.all_new_values(before.names, name => name, name => not mixes_alphabets(name))
}

pub fn names_are_distinct(before: State, after: State) -> Bool {
  after.names.all_changes(before.names, (id, _, new_name) => {
    name = new_name else return true
    after.names.all()
      .to_list()
      .all(((other_id, other)) => { other_id == id or person_key(other) != person_key(name) })
  })
}

// Whoever adds someone else is saved as their inviter, and nobody is saved in another's place.
pub fn invitations_are_own(before: State, after: State, tx: Tx) -> Bool {
  have_inviters = after.names.all_changes(before.names, (id, old_name, new_name) => {
    is_added = old_name is none and new_name is not none
    not is_added or id == tx.user_id or after.inviters.get(id) == tx.user_id
  })

  have_inviters and after.inviters.all_changes(before.inviters, (_, _, new_inviter) => {
    inviter_id = new_inviter else return true
    is_administrator(tx) and inviter_id == tx.user_id
  })
}

// ## The guide

pub fn editions_are_added_by_administrators(before: State, after: State, tx: Tx) -> Bool {
  after.editions.all_changes(before.editions, (number, old_edition, new_edition) => {
    edition = new_edition else return false
    is_administrator(tx)
      and old_edition is none
      and number == before.editions.size() + 1
      and edition.author_id == tx.user_id
      and edition.published_at == tx.now
  })
}

pub fn guide_is_usable(before: State, after: State) -> Bool {
  after.editions.all_new_values(before.editions, it => it.guide, guide => guide.problem() is none)
}

pub fn guide_keeps_used_parts(before: State, after: State) -> Bool {
  after.editions.all_new_values(
    before.editions,
    it => it.guide,
    guide => {
      after.rulings.all().values().all(it => guide.missing_part(it.ratings, it.response_id) is none)
    },
  )
}

// ## New rulings

fn all_new_rulings(before: State, after: State, rule: fn(Int, Ruling) -> Bool) -> Bool {
  after.rulings.all_changes(before.rulings, (number, old_ruling, new_ruling) => {
    ruling = new_ruling else return true
    old_ruling is not none or rule(number, ruling)
  })
}

// This allows one for each change, so the rulings before it are just those in `before`.
pub fn ruling_is_next_and_own(before: State, after: State, tx: Tx) -> Bool {
  all_new_rulings(before, after, (number, ruling) => {
    number == before.rulings.size() + 1
      and ruling.number == number
      and ruling.moderator_id == tx.user_id
      and ruling.ruled_at == tx.now
      and after.reports.has(number)
  })
}

// A report that was saved early would take its case's place, and only the team's can be opened.
pub fn report_comes_with_its_ruling(before: State, after: State) -> Bool {
  after.reports.all_changes(before.reports, (number, _, new_report) => {
    stored = new_report else return true
    stored.owner == whole_team and after.rulings.has(number)
  })
}

pub fn ruling_is_offered(before: State, after: State) -> Bool {
  all_new_rulings(before, after, (_, it) => after.guide().offers(it.ratings, it.response_id))
}

// A case is shown in the words of its edition, and its range is a pair of places on that ladder. So
// the change that saves it can't publish another.
pub fn ruling_is_by_latest_edition(before: State, after: State) -> Bool {
  all_new_rulings(before, after, (_, ruling) => {
    ruling.edition == before.editions.size() and ruling.edition == after.editions.size()
  })
}

// `range_for`, `exceptions_for` and `fit` have claims that say what they return.
pub fn ruling_has_true_range(before: State, after: State) -> Bool {
  all_new_rulings(before, after, (_, ruling) => {
    (guide, earlier) = (before.guide(), before.rulings.all().values())
    ruling.range == range_for(guide, earlier, ruling.ratings)
      and ruling.exceptions == exceptions_for(guide, earlier, ruling.ratings)
      and ruling.fit == ruling.range.fit(guide.rung(ruling.response_id))
  })
}

pub fn ruling_begins_in_review_when_due(before: State, after: State) -> Bool {
  all_new_rulings(before, after, (_, ruling) => {
    is_due = ruling.fit is :milder | :harsher or ruling.replaces is not none
    ruling.status == if is_due { :in_review } else { :standing }
  })
}

pub fn ruling_replaces_only_overturned(before: State, after: State) -> Bool {
  all_new_rulings(before, after, (_, ruling) => {
    replaced = ruling.replaces else return true
    before.rulings.get(replaced)?.status == :overturned
      and before.rulings.all().values().all(other => other.replaces != replaced)
  })
}

pub fn harsher_ruling_has_reason(before: State, after: State) -> Bool {
  all_new_rulings(before, after, (number, ruling) => {
    has_reason(after, number)
      or not is_harsher_than_any(before.guide(), ruling, before.rulings.all().values())
  })
}

// This follows the spec's words, and on purpose doesn't use the range that moderators are shown.
// An exception counts here like any other ruling.
fn is_harsher_than_any(guide: Guide, ruling: Ruling, earlier: [Ruling]) -> Bool {
  earlier.any(other => {
    other.status != :overturned
      and guide.rung(ruling.response_id) > guide.rung(other.response_id)
      and guide.is_no_worse(ruling.ratings, other.ratings)
  })
}

fn has_reason(db: State, number: Int) -> Bool {
  stored = db.reports.get(number) else return false
  stored.read(private_rows.read_as(whole_team)) is some(report) and report.reason is not none
}

// ## Saved cases

// Only a ruling's status can change, and its mark as an exception.
pub fn cases_are_fixed(before: State, after: State) -> Bool {
  rulings_are_fixed = after.rulings.all_changes(before.rulings, (_, old_ruling, new_ruling) => {
    was = old_ruling else return true
    new_ruling is some(ruling)
      and ruling == Ruling { ..was, status: ruling.status, marked_in: ruling.marked_in }
  })

  rulings_are_fixed and after.reports.all_old_rows(before.reports, _ => false)
}

pub fn status_changes_rightly(before: State, after: State, tx: Tx) -> Bool {
  after.rulings.all_changes(before.rulings, (_, old_ruling, new_ruling) => {
    match (old_ruling?.status, new_ruling?.status) {
      (none, status) => status is some(:standing | :in_review)
      (was, status) if was == status => true
      (some(:overturned), _) => false
      (_, status) => status is some(:in_review) or is_administrator(tx)
    }
  })
}

// No ruling begins as an exception.
pub fn exceptions_are_explained_by_administrators(before: State, after: State, tx: Tx) -> Bool {
  after.rulings.all_changes(before.rulings, (number, old_ruling, new_ruling) => {
    ruling = new_ruling else return true
    was = old_ruling else return ruling.marked_in is none
    if ruling.marked_in == was.marked_in { return true }

    key = (number, before.remarks.count_under(number))
    stored = after.remarks.get(key) else return false
    remark = stored.read(private_rows.read_as(whole_team)) else return false
    is_administrator(tx)
      and not before.remarks.has(key)
      and remark.action is :mark_exception | :make_precedent
      and remark.text is not none
  })
}

// ## Remarks

// Only a saved case has remarks, and they're numbered with no gap. So their count says whether
// there's a new one.
pub fn remarks_are_next_own_and_fixed(before: State, after: State, tx: Tx) -> Bool {
  after.remarks.all_changes(before.remarks, ((number, place), old_remark, new_remark) => {
    stored = new_remark else return false
    remark = stored.read(private_rows.read_as(whole_team)) else return false
    old_remark is none
      and before.rulings.has(number)
      and place == before.remarks.count_under(number)
      and remark.author_id == tx.user_id
      and remark.at == tx.now
  })
}

// The next rule sees that the remark is the right one.
pub fn status_changes_with_a_remark(before: State, after: State) -> Bool {
  after.rulings.all_changes(before.rulings, (number, old_ruling, new_ruling) => {
    was = old_ruling else return true
    key = (number, before.remarks.count_under(number))
    new_ruling?.status == was.status or (after.remarks.has(key) and not before.remarks.has(key))
  })
}

pub fn remarks_say_what_happened(before: State, after: State, tx: Tx) -> Bool {
  after.remarks.all_changes(before.remarks, ((number, place), _, new_remark) => {
    stored = new_remark else return true
    remark = stored.read(private_rows.read_as(whole_team)) else return false
    old_ruling = before.rulings.get(number) else return false
    new_ruling = after.rulings.get(number) else return false
    is_true_of(remark, place, old_ruling, new_ruling, tx)
  })
}

// This is kept apart from `access.refusal` and `reviews.act`, which it checks.
fn is_true_of(remark: Remark, place: Int, old_ruling: Ruling, new_ruling: Ruling, tx: Tx) -> Bool {
  (was, now) = (old_ruling.status, new_ruling.status)
  has_words = remark.text is not none
  match remark.action {
    :note => has_words and now == was
    :ask_for_review => has_words and was is :standing | :upheld and now is :in_review
    :uphold => is_administrator(tx) and was is :in_review and now is :upheld
    :overturn =>
      is_administrator(tx) and has_words and was is not :overturned and now is :overturned
    :mark_exception => was is not :overturned
      and now == (if was is :in_review { :upheld } else { was })
      and old_ruling.marked_in is none
      and new_ruling.marked_in == place
    :make_precedent => now == was and old_ruling.is_exception() and new_ruling.marked_in is none
  }
}
