// What the server saves. Rows are held in memory, and each change is synced to a log on disk before
// the reply is sent.
import server/members
import server/private_rows { Private }
import server/saved_state
import server/store
import ../share/guide { Guide }
import ../share/writing { Details, Statement, Title }
import ./precedent { Ruling }
import ./roles { Role }
import ./rules

pub type UserName = Text
  where not it.is_blank() and it.char_count() <= 100, "Enter a name of up to 100 characters."

pub data Edition { guide: Guide, author_id: Text, published_at: Moment }

// What a moderator wrote about a case. It may name members, so it's saved as a private row.
pub data Report { title: Title, details: Details, reason: Statement? }

pub data RulingIndexes { status: store.Index<Int>, replaces: store.Index<Int> }

pub RulingIndexes is store.Indexes<Int, Ruling> {
  fn add_keys(edit self, _number: Int, ruling: Ruling) {
    @status.add(Int(ruling.status))
    if ruling.replaces is some(replaced) { @replaces.add_unique(replaced) }
  }
}

pub type Action = note | ask_for_review | uphold | overturn | mark_exception | make_precedent

// Something that was said or done about a case after it was ruled on.
pub data Remark { action: Action, text: Statement?, author_id: Text, at: Moment }
  where action is :uphold or text is not none

// The owner of every private row.
pub const whole_team = "team"

pub type State {
  // By user id. Show these to others, and not email addresses.
  pub names: store.Table<Text, UserName> = store.Table(),

  // By user id, the id of the administrator who last invited them. Invitations from before this
  // table was added have no row.
  pub inviters: store.Table<Text, Text> = store.Table(),

  // By number, from 1. The last one is in force.
  pub editions: store.Table<Int, Edition> = store.Table(),

  // Both by the case's number, from 1.
  pub rulings: store.Table<Int, Ruling, store.InMemory, RulingIndexes> = store.Table(),
  pub reports: store.Table<Int, Private<Report>> = store.Table(),

  // By the case's number, and then in order from 0.
  pub remarks: store.Table<(Int, Int), Private<Remark>> = store.Table(),
}

pub State is store.Tables

// The guide that's in force. It's empty until the first edition is published.
pub fn State.guide(self) -> Guide {
  // The rules and the mutations both call this, so only this claim would notice a mistake in it.
  claim if @editions.get(@editions.size()) is some(latest) {
    result == latest.guide
  } else {
    result.factors.is_empty() and result.ladder.is_empty()
  }

  @editions.get(@editions.size())?.guide else Guide {}
}

// The number of the case in which an overturned one was ruled on again.
pub fn State.replacement_of(self, number: Int) -> Int? {
  claim (result is none) == @rulings.all().values().all(ruling => ruling.replaces != number)

  @rulings.find(it => it.replaces, number).map(found => found.0)
}

pub const database = saved_state.Database<State>.new()

// Users sign in with an email address that they've shown is theirs. Their session is in a cookie.
pub const store_options: saved_state.Options = saved_state.Options {
  members: members.Options {
    token_transport: :cookie,
    names: :confirmed_emails,
    top_role: Role.administrator.rank(),  // so that one who leaves can be disabled by another
  },
}

pub State is saved_state.Stored {
  keeps_members = true
  keeps_jobs = true
  staff_role = Role.administrator.rank()

  // This runs after every change, whatever made it. If a rule is broken, nothing is saved. Each
  // `proved require` shows that no mutation ever breaks that one.
  fn rules(before: State, after: State, edit tx: saved_state.Tx) {
    // A new table won't compile until it's listed here. Give it a rule too.
    State { names: _, inviters: _, editions: _, rulings: _, reports: _, remarks: _ } = after

    kept_team = tx.keeps_rule(
      "only an administrator adds someone to the team, or removes them",
      rules.team_is_chosen_by_administrators(before, after, tx),
    )
    proved require kept_team

    kept_names = tx.keeps_rule(
      "only an administrator can set someone else's name",
      rules.names_are_own(before, after, tx),
    )
    proved require kept_names

    kept_legible =
      tx.keeps_rule("a name is seen as it's saved", rules.names_are_legible(before, after))
    proved require kept_legible

    kept_alphabet = tx.keeps_rule(
      "a new name doesn't mix Latin, Greek and Cyrillic letters",
      rules.names_keep_to_one_alphabet(before, after),
    )
    proved require kept_alphabet

    kept_distinct =
      tx.keeps_rule("nobody is given a colleague's name", rules.names_are_distinct(before, after))
    proved require kept_distinct

    kept_inviters = tx.keeps_rule(
      "an invitation is saved under the administrator who sent it",
      rules.invitations_are_own(before, after, tx),
    )
    proved require kept_inviters

    kept_editions = tx.keeps_rule(
      "only an administrator adds an edition, in their own name, and none is ever changed",
      rules.editions_are_added_by_administrators(before, after, tx),
    )
    proved require kept_editions

    kept_usable =
      tx.keeps_rule("a published guide can be ruled by", rules.guide_is_usable(before, after))
    proved require kept_usable

    kept_parts = tx.keeps_rule(
      "nothing that a ruling has used leaves the guide",
      rules.guide_keeps_used_parts(before, after),
    )
    proved require kept_parts

    kept_order = tx.keeps_rule(
      "a ruling is the next case, in its moderator's own name",
      rules.ruling_is_next_and_own(before, after, tx),
    )
    proved require kept_order

    kept_reports = tx.keeps_rule(
      "a report is saved with its ruling, for the whole team",
      rules.report_comes_with_its_ruling(before, after),
    )
    proved require kept_reports

    kept_latest = tx.keeps_rule(
      "a ruling is by the latest edition",
      rules.ruling_is_by_latest_edition(before, after),
    )
    proved require kept_latest

    kept_offered = tx.keeps_rule(
      "a ruling uses only what the guide offers",
      rules.ruling_is_offered(before, after),
    )
    proved require kept_offered

    kept_replacing = tx.keeps_rule(
      "only an overturned case is ruled on again, and only once",
      rules.ruling_replaces_only_overturned(before, after),
    )
    proved require kept_replacing

    kept_reasons = tx.keeps_rule(
      "a ruling that's harsher than precedent has a reason",
      rules.harsher_ruling_has_reason(before, after),
    )
    proved require kept_reasons

    kept_range = tx.keeps_rule(
      "a ruling is saved with its true range, and with how it fits that",
      rules.ruling_has_true_range(before, after),
    )
    proved require kept_range

    kept_review = tx.keeps_rule(
      "a new ruling waits for review just if it's outside its range or replaces another",
      rules.ruling_begins_in_review_when_due(before, after),
    )
    proved require kept_review

    kept_cases =
      tx.keeps_rule("a case is never rewritten or removed", rules.cases_are_fixed(before, after))
    proved require kept_cases

    kept_status = tx.keeps_rule(
      "only an administrator upholds or overturns, and overturning is final",
      rules.status_changes_rightly(before, after, tx),
    )
    proved require kept_status

    kept_exceptions = tx.keeps_rule(
      "only an administrator makes or unmakes an exception, and her explanation is saved",
      rules.exceptions_are_explained_by_administrators(before, after, tx),
    )
    proved require kept_exceptions

    kept_remarks = tx.keeps_rule(
      "a remark is its case's next, in its author's own name, and is never changed",
      rules.remarks_are_next_own_and_fixed(before, after, tx),
    )
    proved require kept_remarks

    kept_history = tx.keeps_rule(
      "a ruling's status only changes along with a remark",
      rules.status_changes_with_a_remark(before, after),
    )
    proved require kept_history

    kept_truth = tx.keeps_rule(
      "a remark says what really happened to its case",
      rules.remarks_say_what_happened(before, after, tx),
    )
    proved require kept_truth
  }
}
