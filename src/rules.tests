// These tests break each rule on purpose. The mutations never do, so nothing else
// would notice if a rule were weakened or removed.

import server/private_rows { Private }
import server/saved_state
import ./helpers/ratings { ruling_of }
import ./precedent { Status }
import ./state { Action, Edition, Report, UserName }
import ../share/range { Bound, Exceptions, Range }
import ../share/writing { Statement }
import ../share/suggested { suggested_guide }

fn edition_of(guide: Guide) -> Edition {
  Edition { guide, author_id: "ada", published_at: Moment.epoch() }
}

// Saves a case without any of the mutation's checks.
fn force(edit db: State, ruling: Ruling, reason: Statement? = none) {
  db.rulings.put(ruling.number, ruling)
  db.reports.put(ruling.number, Private(whole_team, Report {
    title: "A report",
    details: "",
    reason,
  }))
}

fn remark_by(
  author_id: Str,
  action: Action = :note,
  text: Statement = "Words.",
) -> Private<Remark> {
  Private(whole_team, Remark { action, text, author_id, at: Moment.epoch() })
}

// Ann has given a one-day mute in case 1, and a warning in case 2, which is overturned.
fn sample_state() -> State {
  var sample = State {}
  sample.names.insert("ann", "Annie")
  sample.editions.insert(1, edition_of(suggested_guide))
  force(edit sample, ruling_of(1, "21??", 2))
  force(edit sample, ruling_of(2, "32??", 0, :overturned))
  sample.remarks.insert((1, 0), remark_by("ann"))
  sample
}

// Returns the name of the first rule that this edit breaks, or "". "ada" is an administrator.
fn broken_rule(user_id: Str, make_edit: fn(edit State), before: State = sample_state()) -> Text {
  role: Role = if user_id == "ada" { :administrator } else { :moderator }
  var after = copy before, tx = saved_state.fake_tx(user_id, Moment.epoch(), role.rank())
  make_edit(edit after)
  saved_state.run_rules(before, after, edit tx)
  tx.broken_rule.map(rule => "{rule.text()}") else ""
}

fn is_allowed(user_id: Str, make_edit: fn(edit State), before: State = sample_state()) -> Bool {
  broken_rule(user_id, make_edit, before: before) == ""
}

// An edit may break several rules, so this takes some words from the name of the one that's meant.
fn breaks(words: Str, user_id: Str, make_edit: fn(edit State)) -> Bool {
  broken_rule(user_id, make_edit).contains(words)
}

const case_1 = Bound { rung: 2, case_number: 1 }

// Each of these is a true case 3, as it would be saved after the sample's two.
fn consistent() -> Ruling {
  Ruling {
    ..ruling_of(3, "21??", 2),
    range: Range { floor: case_1, ceiling: case_1 },
    fit: :consistent,
  }
}

fn harsher(places: Str = "1???") -> Ruling {
  floor: Bound? = if places.starts_with("21") { case_1 } else { none }
  Ruling {
    ..ruling_of(3, places, 3, :in_review),
    range: Range { floor, ceiling: case_1 },
    fit: :harsher,
  }
}

fn milder() -> Ruling {
  Ruling { ..ruling_of(3, "22??", 1, :in_review), range: Range { floor: case_1 }, fit: :milder }
}

fn invite(edit db: State, name: UserName, inviter_id: Str = "ada") {
  db.names.put("cy", name)
  db.inviters.put("cy", inviter_id)
}

test "only an administrator adds someone to the team, or removes them" {
  expect is_allowed("ada", db => invite(edit db, "Cy"))
  expect breaks("adds someone", each("cy", "ann", ""), db => db.names.put("cy", "Cy"))
  expect is_allowed("ada", db => db.names.remove("ann"))
  expect not is_allowed("ann", db => db.names.remove("ann"))
}

test "only an administrator can set someone else's name" {
  expect is_allowed(each("ann", "ada"), db => db.names.put("ann", "Ann"))
  expect breaks("someone else's name", "bo", db => db.names.put("ann", "Ann"))
}

test "a name is seen as it's saved" {
  expect breaks(
    "is seen as",
    "ann",
    db => db.names.put("ann", each("\u{200e}", "\u{202e}oB", "🤬")),
  )
}

test "a new name doesn't mix alphabets, and one that was already saved stays" {
  mixed: UserName = "\u{410}nn"
  expect breaks("doesn't mix", "ann", db => db.names.put("ann", mixed))
  expect breaks("doesn't mix", "ada", db => invite(edit db, mixed))

  var before = sample_state()
  before.names.put("bo", mixed)
  expect is_allowed("ann", db => db.names.put("ann", "Анна"), before: before)
  expect is_allowed("bo", db => db.remarks.put((1, 1), remark_by("bo")), before: before)
}

test "nobody is given a colleague's name" {
  expect breaks("colleague's name", "ada", db => invite(edit db, each("Annie", " ANNIE", "Annie.")))
  expect is_allowed("ann", db => db.names.put("ann", "ANNIE"))
}

test "names that were saved under an earlier rule stay, and don't hold up other changes" {
  var before = sample_state()
  before.names.put("bo", each("Annie.", "🦊", "Bo\u{200f}"))
  expect is_allowed("ada", db => invite(edit db, "Cy"), before: before)
  expect is_allowed("bo", db => db.remarks.insert((1, 1), remark_by("bo")), before: before)
}

test "an invitation is saved under the administrator who sent it" {
  expect breaks("who sent it", "ada", db => db.names.put("cy", "Cy"))
  expect breaks("who sent it", "ada", db => invite(edit db, "Cy", "ann"))

  var before = sample_state()
  invite(edit before, "Cy", "di")
  expect is_allowed("ada", db => db.inviters.put("cy", "ada"), before: before)
  expect not is_allowed(each("ada", "ann"), db => db.inviters.put("cy", "ann"), before: before)
}

test "only an administrator changes the guide, by adding an edition that can be ruled by" {
  shorter = edition_of(Guide { ..suggested_guide, factors: suggested_guide.factors[..2] })
  expect is_allowed("ada", db => db.editions.put(2, shorter))
  expect not is_allowed("ann", db => db.editions.put(2, Edition { ..shorter, author_id: "ann" }))
  expect not is_allowed("ada", db => db.editions.put(2, Edition { ..shorter, author_id: "ann" }))
  backdated = Edition { ..shorter, published_at: Moment.epoch() - 1h }
  expect not is_allowed("ada", db => db.editions.put(2, backdated))
  expect not is_allowed("ada", db => db.editions.put(each(1, 3), shorter))
  expect not is_allowed("ada", db => db.editions.remove(1))
  expect breaks("can be ruled by", "ada", db => db.editions.put(2, edition_of(Guide {})))
}

test "nothing that a ruling has used leaves the guide" {
  without_warning = Guide { ..suggested_guide, ladder: suggested_guide.ladder[1..] }
  without_harm = Guide { ..suggested_guide, factors: suggested_guide.factors[1..] }
  edition = edition_of(each(without_warning, without_harm))
  expect not is_allowed("ada", db => db.editions.put(2, edition))
}

test "a ruling is the next case, in its moderator's own name, and comes with its report" {
  next = consistent()
  expect is_allowed("ann", db => force(edit db, next))
  expect breaks("the next case", "bo", db => force(edit db, next))
  expect breaks("the next case", "ann", db => db.rulings.put(3, next))
  wrong = each(Ruling { ..next, number: 4 }, Ruling { ..next, ruled_at: Moment.epoch() - 1h })
  expect breaks("the next case", "ann", db => force(edit db, wrong))
  expect breaks("the next case", "ann", db => {
    force(edit db, next)
    db.rulings.put(3, Ruling { ..next, number: 1 })
  })
}

test "a report is saved with its ruling, for the whole team" {
  report = Report { title: "A report", details: "", reason: none }
  expect breaks("with its ruling", "ann", db => db.reports.put(3, Private(whole_team, report)))
  expect breaks("with its ruling", "ann", db => {
    db.rulings.put(3, consistent())
    db.reports.put(3, Private("ann", report))
  })
}

test "a ruling is by the latest edition, with what that offers" {
  next = consistent()
  expect breaks("latest edition", "ann", db => force(edit db, Ruling {
    ..next,
    edition: each(0, 2),
  }))

  expect breaks("latest edition", "ada", db => {
    db.editions.put(2, edition_of(suggested_guide))
    force(edit db, Ruling { ..next, moderator_id: "ada", edition: each(1, 2) })
  })
}

test "a ruling can't use a part that's retired, or that isn't in the guide" {
  var guide = copy suggested_guide, before = sample_state(), ruling = consistent()
  match each("factor", "response", "level") {
    "factor" => guide.factors[0].is_retired = true
    "response" => guide.ladder[2].is_retired = true
    else => ruling.ratings[30] = 11
  }

  before.editions.put(1, edition_of(guide))
  expect broken_rule("ann", db => force(edit db, ruling), before: before)
    .contains("the guide offers")
}

test "a ruling that's harsher than precedent has a reason" {
  ruling = harsher(each("21??", "2100", "1???"))
  expect breaks("has a reason", "ann", db => force(edit db, ruling))
  expect is_allowed("ann", db => force(edit db, ruling, "Because."))

  // Only case 2 was as bad as this, and that was overturned.
  worse = Ruling { ..ruling_of(3, "22??", 3), range: Range { floor: case_1 }, fit: :consistent }
  expect is_allowed("ann", db => force(edit db, worse))
}

test "a ruling is saved with its true range and fit" {
  overturned = Bound { rung: 0, case_number: 2 }
  ruling = each(
    Ruling { ..harsher(), fit: :consistent, status: :standing },
    Ruling { ..harsher(), range: Range {}, fit: :unprecedented, status: :standing },
    Ruling { ..milder(), fit: :consistent, status: :standing },
    Ruling { ..milder(), range: Range { floor: case_1, ceiling: overturned }, fit: :harsher },
    Ruling { ..milder(), range: Range { floor: Bound { ..case_1, case_number: 2 } } },
    Ruling { ..consistent(), fit: :unprecedented },
    Ruling { ..consistent(), exceptions: Exceptions { count: 1 } },
  )
  expect breaks("true range", "ann", db => force(edit db, ruling, "Because."))
}

test "a ruling that replaces another waits for review, however it fits and whoever records it" {
  (who, status) = (each("ann", "ada"), each(Status.all))
  ruling = Ruling {
    ..each(consistent(), harsher(), milder()),
    moderator_id: who,
    replaces: 2,
    status,
  }

  expect is_allowed(who, db => force(edit db, ruling, "Because.")) == (status is :in_review)
}

test "any other new ruling waits for review just if it's outside its range, and isn't already decided" {
  (ruling, status) = (each(consistent(), harsher(), milder()), each(Status.all))
  expect is_allowed("ann", db => force(edit db, Ruling { ..ruling, status }, "Because."))
    == (status == ruling.status)
}

test "only an overturned case is ruled on again" {
  next = Ruling { ..consistent(), status: :in_review }
  expect is_allowed("ann", db => force(edit db, Ruling { ..next, replaces: 2 }))
  expect breaks("ruled on again", "ann", db => force(edit db, Ruling {
    ..next,
    replaces: each(1, 9),
  }))
}

test "an overturned case is ruled on again only once" {
  var before = sample_state()
  force(edit before, Ruling { ..consistent(), replaces: 2, status: :overturned })
  second = Ruling { ..consistent(), number: 4, replaces: 2 }
  expect broken_rule("ann", db => force(edit db, second), before: before).contains("only once")
}

test "a case is never rewritten or removed" {
  who = each("ann", "ada")
  expect not is_allowed(who, db => db.rulings.put(1, ruling_of(1, "21??", 1)))
  expect not is_allowed(who, db => force(edit db, ruling_of(1, "21??", 2), "An afterthought."))
  expect breaks("never rewritten", who, db => db.rulings.remove(1))
  expect not is_allowed(who, db => db.reports.remove(1))
}

fn set_status(edit db: State, number: Int, status: Status) {
  _ = db.rulings.update(number, it => { it.status = status })
}

// Lists every way in which the rules let someone take case 1 from one status to another.
fn moves_allowed(user_id: Str) -> List<Text> {
  var moves = List<Text>()
  for was in Status.all {
    var before = sample_state()
    set_status(edit before, 1, was)
    for now in Status.all {
      if now != was and is_allowed(user_id, db => set_status(edit db, 1, now), before: before) {
        moves.push("no remark: {was.name} to {now.name}")
      }

      for action in Action.all {
        is_let_through = is_allowed(user_id, db => {
          set_status(edit db, 1, now)
          db.remarks.put((1, 1), remark_by(user_id, action))
        }, before: before)

        if is_let_through { moves.push("{action.name}: {was.name} to {now.name}") }
      }
    }
  }

  moves.sorted()
}

test "a status changes only with its remark, only an administrator decides, and overturning is final" {
  anyones: List<Text> = [
    "ask_for_review: standing to in_review",
    "ask_for_review: upheld to in_review",
    "note: in_review to in_review",
    "note: overturned to overturned",
    "note: standing to standing",
    "note: upheld to upheld",
  ]

  expect moves_allowed("ann") == anyones
  expect moves_allowed("ada")
    == anyones + [
      "overturn: in_review to overturned",
      "overturn: standing to overturned",
      "overturn: upheld to overturned",
      "uphold: in_review to upheld",
    ]
}

// The rules about remarks would refuse these too.
test "one rule by itself keeps decisions for administrators, and overturning final" {
  (who, number, status) = each(
    ("ann", 1, Status.upheld),
    ("ann", 1, Status.overturned),
    ("ada", 2, Status.standing),
    ("ada", 2, Status.in_review),
    ("ada", 2, Status.upheld),
  )
  expect breaks("overturning is final", who, db => set_status(edit db, number, status))
}

test "a remark on one case doesn't explain a change to another" {
  expect not is_allowed("ada", db => {
    set_status(edit db, 1, :overturned)
    db.remarks.put((2, 0), remark_by("ada", each(:note, :overturn)))
  })
}

test "a remark is its case's next, in its author's own name, and is never changed" {
  expect is_allowed("bo", db => db.remarks.put(each((1, 1), (2, 0)), remark_by("bo")))
  expect not is_allowed("bo", db => db.remarks.put(each((1, 2), (1, -1), (3, 0)), remark_by("bo")))
  expect not is_allowed("bo", db => db.remarks.put((1, 1), remark_by("ann")))
  expect not is_allowed("ann", db => db.remarks.put((1, 0), remark_by("ann", text: "Reworded.")))
  expect not is_allowed("ada", db => db.remarks.remove((1, 0)))

  backdated = Remark { action: :note, text: "Words.", author_id: "bo", at: Moment.epoch() - 1h }
  expect not is_allowed("bo", db => db.remarks.put((1, 1), Private(whole_team, backdated)))
}

fn set_mark(edit db: State, marked_in: Int?) {
  _ = db.rulings.update(1, it => { it.marked_in = marked_in })
}

// Lists every way in which the rules let someone make or unmake an exception of case 1. Its next
// remark's place is 1, so a mark of 0 is an earlier one.
fn marks_allowed(user_id: Str) -> List<Text> {
  var moves = List<Text>()
  changes: List<(Int?, Int?)> = [(none, 0), (none, 1), (none, 2), (0, 1), (0, none)]
  for was in Status.all {
    for (old_mark, new_mark) in changes {
      var before = sample_state()
      set_status(edit before, 1, was)
      set_mark(edit before, old_mark)
      if is_allowed(user_id, db => set_mark(edit db, new_mark), before: before) {
        moves.push("no remark")
      }

      for now in Status.all {
        for action in Action.all {
          is_let_through = is_allowed(user_id, db => {
            set_status(edit db, 1, now)
            set_mark(edit db, new_mark)
            db.remarks.put((1, 1), remark_by(user_id, action))
          }, before: before)

          marks =
            [old_mark, new_mark].map(it => it.map(place => "{place}") else "none").join(" to ")
          if is_let_through {
            moves.push("{action.name}: {was.name} to {now.name}, {marks}")
          }
        }
      }
    }
  }

  moves.sorted()
}

test "only an administrator makes or unmakes an exception, and only with the remark that says so" {
  expect marks_allowed("ann").is_empty()
  expect marks_allowed("ada") == [
    "make_precedent: in_review to in_review, 0 to none",
    "make_precedent: standing to standing, 0 to none",
    "make_precedent: upheld to upheld, 0 to none",
    "mark_exception: in_review to upheld, none to 1",
    "mark_exception: standing to standing, none to 1",
    "mark_exception: upheld to upheld, none to 1",
  ]
}

test "no ruling begins as an exception" {
  who = each("ann", "ada")
  ruling = Ruling { ..consistent(), moderator_id: who, marked_in: 0 }
  expect breaks("unmakes an exception", who, db => force(edit db, ruling))
}

test "an exception calls for a reason, but sets no range and sends nothing for review" {
  var before = sample_state()
  set_mark(edit before, 0)
  ruling = Ruling {
    ..ruling_of(3, "1???", 3),
    exceptions: Exceptions { count: 1, mildest: case_1 },
  }

  expect is_allowed("ann", db => force(edit db, ruling, "Because."), before: before)
  expect broken_rule("ann", db => force(edit db, ruling), before: before).contains("has a reason")

  (wrong, rule) = each(
    (Ruling { ..harsher(), exceptions: ruling.exceptions }, "true range"),
    (Ruling { ..ruling, exceptions: Exceptions { count: 1 } }, "true range"),
    (Ruling { ..ruling, status: :in_review }, "waits for review"),
  )
  expect broken_rule("ann", db => force(edit db, wrong, "Because."), before: before).contains(rule)
}
