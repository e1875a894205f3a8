// These tests break each rule on purpose. The mutations never do, so nothing else
// would notice if a rule were weakened or removed.

import server/private_rows { Private }
import server/saved_state
import ./precedent { Status, ruling_of }
import ./state { Action, Edition, Report }
import ../share/writing { Statement }
import ../share/suggested { suggested_guide }

fn edition_of(guide: Guide) -> Edition {
  Edition { guide, author_id: "ada", published_at: Moment.epoch() }
}

// Saves a case without any of the mutation's checks.
fn force(edit db: State, ruling: Ruling, reason: Statement? = none) {
  db.rulings.put(ruling.number, ruling)
  db.reports.put(ruling.number, Private(whole_team, Report {
    title: "A report",
    details: "",
    reason,
  }))
}

fn remark_by(
  author_id: Str,
  action: Action = :note,
  text: Statement = "Words.",
) -> Private<Remark> {
  Private(whole_team, Remark { action, text, author_id, at: Moment.epoch() })
}

// Ann has given a one-day mute in case 1, and a warning in case 2, which is overturned.
fn sample_state() -> State {
  var sample = State {}
  sample.names.insert("ann", "Annie")
  sample.editions.insert(1, edition_of(suggested_guide))
  force(edit sample, ruling_of(1, "21??", 2))
  force(edit sample, ruling_of(2, "32??", 0, :overturned))
  sample.remarks.insert((1, 0), remark_by("ann"))
  sample
}

// Returns whether the rules let someone make this edit. "ada" is an administrator.
fn is_allowed(user_id: Str, make_edit: fn(edit State), before: State = sample_state()) -> Bool {
  role: Role = if user_id == "ada" { :administrator } else { :moderator }
  var after = copy before, tx = saved_state.fake_tx(user_id, Moment.epoch(), role.rank())
  make_edit(edit after)
  saved_state.run_rules(before, after, edit tx)
  tx.broken_rule is none
}

test "only an administrator adds someone to the team, or removes them" {
  expect is_allowed("ada", db => db.names.put("cy", "Cy"))
  expect not is_allowed(each("cy", "ann", ""), db => db.names.put("cy", "Cy"))
  expect is_allowed("ada", db => db.names.remove("ann"))
  expect not is_allowed("ann", db => db.names.remove("ann"))
}

test "only an administrator can set someone else's name" {
  expect is_allowed(each("ann", "ada"), db => db.names.put("ann", "Ann"))
  expect not is_allowed("bo", db => db.names.put("ann", "Ann"))
}

test "nobody is given a colleague's name" {
  expect not is_allowed("ada", db => db.names.put("cy", each("Annie", " ANNIE")))
  expect is_allowed("ann", db => db.names.put("ann", "ANNIE"))
}

test "only an administrator changes the guide, by adding an edition that can be ruled by" {
  shorter = edition_of(Guide { ..suggested_guide, factors: suggested_guide.factors[..2] })
  expect is_allowed("ada", db => db.editions.put(2, shorter))
  expect not is_allowed("ann", db => db.editions.put(2, shorter))
  expect not is_allowed("ada", db => db.editions.put(each(1, 3), shorter))
  expect not is_allowed("ada", db => db.editions.remove(1))
  expect not is_allowed("ada", db => db.editions.put(2, edition_of(Guide {})))
}

test "nothing that a ruling has used leaves the guide" {
  without_warning = Guide { ..suggested_guide, ladder: suggested_guide.ladder[1..] }
  without_harm = Guide { ..suggested_guide, factors: suggested_guide.factors[1..] }
  edition = edition_of(each(without_warning, without_harm))
  expect not is_allowed("ada", db => db.editions.put(2, edition))
}

test "a ruling is the next case, in its moderator's own name, with what the guide offers" {
  next = ruling_of(3, "21??", 2)
  expect is_allowed("ann", db => force(edit db, next))
  expect not is_allowed("bo", db => force(edit db, next))
  expect not is_allowed("ann", db => db.rulings.put(3, next))
  expect not is_allowed("ann", db => force(edit db, ruling_of(4, "21??", 2)))
  expect not is_allowed("ann", db => force(edit db, Ruling { ..next, response_id: 7 }, "Because."))
}

test "a ruling that's harsher than precedent has a reason" {
  harsher = ruling_of(3, each("21??", "2100", "1???"), 3)
  expect not is_allowed("ann", db => force(edit db, harsher))
  expect is_allowed("ann", db => force(edit db, harsher, "Because."))
  expect is_allowed("ann", db => force(edit db, ruling_of(3, "22??", 3)))
}

test "only an overturned case is ruled on again" {
  next = ruling_of(3, "21??", 2)
  expect is_allowed("ann", db => force(edit db, Ruling { ..next, replaces: 2 }))
  expect not is_allowed("ann", db => force(edit db, Ruling { ..next, replaces: each(1, 9) }))
}

test "a case is never rewritten or removed" {
  who = each("ann", "ada")
  expect not is_allowed(who, db => force(edit db, ruling_of(1, "21??", 1)))
  expect not is_allowed(who, db => force(edit db, ruling_of(1, "21??", 2), "An afterthought."))
  expect not is_allowed(who, db => db.rulings.remove(1))
  expect not is_allowed(who, db => db.reports.remove(1))
}

fn set_status(edit db: State, number: Int, status: Status) {
  _ = db.rulings.update(number, it => { it.status = status })
}

test "a new ruling isn't already upheld or overturned" {
  ruling = ruling_of(3, "21??", 2, each(:upheld, :overturned))
  expect not is_allowed("ann", db => force(edit db, ruling))
}

// Lists every way in which the rules let someone take case 1 from one status to another.
fn moves_allowed(user_id: Str) -> List<Text> {
  var moves = List<Text>()
  for was in Status.all {
    var before = sample_state()
    set_status(edit before, 1, was)
    for now in Status.all {
      if now != was and is_allowed(user_id, db => set_status(edit db, 1, now), before: before) {
        moves.push("no remark: {was.name} to {now.name}")
      }

      for action in Action.all {
        is_let_through = is_allowed(user_id, db => {
          set_status(edit db, 1, now)
          db.remarks.put((1, 1), remark_by(user_id, action))
        }, before: before)

        if is_let_through { moves.push("{action.name}: {was.name} to {now.name}") }
      }
    }
  }

  moves.sorted()
}

test "a status changes only with its remark, only an administrator decides, and overturning is final" {
  anyones: List<Text> = [
    "ask_for_review: standing to in_review",
    "ask_for_review: upheld to in_review",
    "note: in_review to in_review",
    "note: overturned to overturned",
    "note: standing to standing",
    "note: upheld to upheld",
  ]

  expect moves_allowed("ann") == anyones
  expect moves_allowed("ada")
    == anyones + [
      "overturn: in_review to overturned",
      "overturn: standing to overturned",
      "overturn: upheld to overturned",
      "uphold: in_review to upheld",
    ]
}

test "a remark on one case doesn't explain a change to another" {
  expect not is_allowed("ada", db => {
    set_status(edit db, 1, :overturned)
    db.remarks.put((2, 0), remark_by("ada", each(:note, :overturn)))
  })
}

test "a remark is its case's next, in its author's own name, and is never changed" {
  expect is_allowed("bo", db => db.remarks.put(each((1, 1), (2, 0)), remark_by("bo")))
  expect not is_allowed("bo", db => db.remarks.put(each((1, 2), (1, -1), (3, 0)), remark_by("bo")))
  expect not is_allowed("bo", db => db.remarks.put((1, 1), remark_by("ann")))
  expect not is_allowed("ann", db => db.remarks.put((1, 0), remark_by("ann", text: "Reworded.")))
  expect not is_allowed("ada", db => db.remarks.remove((1, 0)))

  backdated = Remark { action: :note, text: "Words.", author_id: "bo", at: Moment.epoch() - 1h }
  expect not is_allowed("bo", db => db.remarks.put((1, 1), Private(whole_team, backdated)))
}
