// Takes generated steps on the real server and in a plain model, and compares all that the page is
// sent. The model is written from SPEC.md and NOTES.md, and calls none of the server's helpers.
import server/scenarios { TestClient, kill, start }
import ../share/range { Bound, Exceptions, Fit }
import ../share/suggested { suggested_guide }
import ./book
import ./cases { Action, Status }
import ./disagreements
import ./guidance
import ./helpers/accounts { joined }
import ./helpers/ratings { rated }
import ./helpers/requests { admin_with_guide, call_for, revise, ruling, same_again }
import ./main { play }
import ./related
import ./review_queue

// Only intent and history are rated, and only three responses given, so that cases often meet. A
// level or a response goes by its place in the suggested guide.
type Level = Int where -1 <= it <= 2  // -1 is unknown.
type Response = Int where 0 <= it <= 2
type Factor = Int where 0 <= it <= 1
type Pick = u8  // one of the cases so far
data Report { intent: Level, history: Level }

type Step =
  | rule(Report, Response, has_reason: Bool, replaces: Pick?)
  | repeat(Pick, has_reason: Bool)
  | act(Action, Pick, is_by_admin: Bool)
  | reverse_ladder
  | reverse_levels(Factor)
  | toggle_retired(Factor)
  | restart

data Entry {
  number: Int,
  report: Report,
  response: Response,
  fit: Fit,
  status: Status,
  edition: Int,
  replaces: Int?,
  exceptions: Exceptions,
  is_exception: Bool = false,
  history: List<Action> = [],
}

type Model {
  entries: List<Entry> = [],
  edition: Int = 1,
  is_ladder_reversed: Bool = false,
  is_reversed: [Bool; 2] = [false; 2],
  is_retired: [Bool; 2] = [false; 2],
}

fn Report.levels(self) -> List<Int> { [@intent, @history] }

// As `rated` takes them.
fn Report.places(self) -> Text {
  "?{@levels().map(level => if level < 0 { "?" } else { "{level}" }).join("")}?"
}

fn Model.rung(self, response: Response) -> Int {
  if @is_ladder_reversed { 5 - response } else { response }
}

fn Model.weight(self, report: Report, factor: Int) -> Int {
  level = report.levels()[factor]
  if level < 0 or @is_retired[factor] { return 0 }
  if @is_reversed[factor] { 2 - level } else { level }
}

fn Model.is_within(self, milder: Report, worse: Report) -> Bool {
  [0, 1].all(factor => @weight(milder, factor) <= @weight(worse, factor))
}

fn Model.standing(self) -> List<Entry> { @entries.filter(it => it.status != :overturned) }

fn Model.precedents(self) -> List<Entry> { @standing().filter(it => not it.is_exception) }

fn Model.comparable_exceptions(self, report: Report) -> List<Entry> {
  @entries.filter(it => {
    it.is_exception and (@is_within(it.report, report) or @is_within(report, it.report))
  })
}

fn Model.exceptions(self, report: Report) -> Exceptions {
  comparable = @comparable_exceptions(report)
  as_bad = comparable.filter(it => @is_within(report, it.report))
  mildest = as_bad.min_by(it => (@rung(it.response), -it.number))
  Exceptions {
    count: comparable.size,
    mildest: mildest.map(it => Bound { rung: @rung(it.response), case_number: it.number }),
  }
}

fn Model.disagreements(self, entry: Entry) -> Int {
  if entry.status is :overturned or entry.is_exception { return 0 }
  @precedents().count(other => {
    gap = @rung(entry.response) - @rung(other.response)
    (gap > 0 and @is_within(entry.report, other.report))
      or (gap < 0 and @is_within(other.report, entry.report))
  })
}

fn Model.ends(self, report: Report) -> (Int?, Int?) {
  no_worse = @precedents().filter(it => @is_within(it.report, report))
  as_bad = @precedents().filter(it => @is_within(report, it.report))
  (no_worse.map(it => @rung(it.response)).max(), as_bad.map(it => @rung(it.response)).min())
}

fn Model.fit(self, report: Report, response: Response) -> Fit {
  match @ends(report) {
    (_, some(ceiling)) if @rung(response) > ceiling => :harsher
    (some(floor), _) if @rung(response) < floor => :milder
    (none, none) => :unprecedented
    else => :consistent
  }
}

// With no cases, this gives the number of one that doesn't exist.
fn Model.number(self, pick: Pick) -> Int { Int(pick) % max(1, @entries.size) + 1 }

// ## Steps. Each returns whether it's accepted.

fn Model.rule(
  edit self,
  report: Report,
  response: Response,
  has_reason: Bool,
  replaces: Int?,
) -> Bool {
  if [0, 1].any(factor => @is_retired[factor] and report.levels()[factor] >= 0) { return false }
  if replaces is some(number) {
    is_overturned = @entries.get(number - 1)?.status == :overturned
    if not is_overturned or @entries.any(it => it.replaces == number) { return false }
  }

  needs_reason =
    @standing().any(it => @is_within(report, it.report) and @rung(it.response) < @rung(response))
  if needs_reason and not has_reason { return false }
  (fit, exceptions) = (@fit(report, response), @exceptions(report))
  waits = fit is :harsher | :milder or replaces is not none
  status: Status = if waits { :in_review } else { :standing }
  number = @entries.size + 1
  @entries.push(Entry {
    number,
    report,
    response,
    fit,
    status,
    edition: @edition,
    replaces,
    exceptions,
  })

  true
}

// A retired factor is left out, and the rest is a ruling like any other.
fn Model.repeat(edit self, number: Int, has_reason: Bool) -> Bool {
  Entry { report, response, status, .. } = copy @entries[number - 1]
  kept = Report {
    intent: if @is_retired[0] { -1 } else { report.intent },
    history: if @is_retired[1] { -1 } else { report.history },
  }

  status is not :overturned and @rule(kept, response, has_reason, none)
}

fn Model.act(edit self, action: Action, number: Int, is_by_admin: Bool) -> Bool {
  edit entry = @entries[number - 1]
  entry.status = match (action, entry.status) {
    (:note, status) => status
    (:ask_for_review, :standing | :upheld) => :in_review
    (:uphold, :in_review) if is_by_admin => :upheld
    (:overturn, :standing | :in_review | :upheld) if is_by_admin => :overturned
    (:mark_exception, :in_review) if is_by_admin and not entry.is_exception => :upheld
    (:mark_exception, :standing | :upheld) if is_by_admin and not entry.is_exception => entry.status
    (:make_precedent, status) if is_by_admin and entry.is_exception => status
    else => return false
  }

  if action is :mark_exception | :make_precedent | :overturn {
    entry.is_exception = action is :mark_exception
  }

  entry.history.push(action)
  true
}

fn take_step(edit model: Model, admin: TestClient, ann: TestClient, step: Step) {
  match step {
    :rule(report, response, has_reason, pick) => {
      replaces = pick.map(it => model.number(it))
      call = ruling(
        report.places(),
        suggested_guide.ladder[response].name,
        reason: if has_reason { "Because." } else { none },
        edition: model.edition,
        replaces: replaces,
      )

      is_accepted = model.rule(report, response, has_reason, replaces)
      missing = replaces is not none and model.entries.is_empty()
      expect ann.post_call(call).status()
        == if is_accepted { 200 } else if missing { 404 } else { 400 }
    }
    :repeat(pick, has_reason) => if not model.entries.is_empty() {
      number = model.number(pick)
      call = same_again(ann, number, if has_reason { "Because." } else { none })
      expect ann.post_call(call).status()
        == if model.repeat(number, has_reason) { 200 } else { 400 }
    }
    :act(action, pick, is_by_admin) => if not model.entries.is_empty() {
      (number, sender) = (model.number(pick), if is_by_admin { admin } else { ann })
      expect sender.post_call(call_for(ann, action, number)).status()
        == if model.act(action, number, is_by_admin) { 200 } else { 403 }
    }
    :reverse_ladder => {
      revise(admin, it => it.ladder.reverse())
      model.is_ladder_reversed = not model.is_ladder_reversed
    }
    :reverse_levels(factor) => {
      revise(admin, it => it.factors[factor + 1].levels.reverse())
      model.is_reversed[factor] = not model.is_reversed[factor]
    }
    :toggle_retired(factor) => {
      model.is_retired[factor] = not model.is_retired[factor]
      revise(admin, it => { it.factors[factor + 1].is_retired = model.is_retired[factor] })
    }
    :restart => {
      kill()
      start([])
    }
  }

  if step is :reverse_ladder | :reverse_levels(_) | :toggle_retired(_) { model.edition += 1 }
}

// ## Comparing

fn check_lists(model: Model, reader: TestClient) {
  waiting = model.entries.filter(it => it.status is :in_review).map(it => it.number)
  expect reader.send(Server.review_queue.oldest()).map(it => it.summary.number) == waiting
  counts = reader.send(Server.cases.counts())
  expect (counts.total, counts.in_review) == (model.entries.size, waiting.size)

  (overview, standing) = (reader.send(Server.book.overview()), model.standing())
  expect overview.overturned == model.entries.size - standing.size
  expect overview.harsher == standing.count(it => it.fit is :harsher)
  expect overview.milder == standing.count(it => it.fit is :milder)
  expect overview.in_range == standing.count(it => it.fit is :consistent | :unprecedented)

  disputed = model.entries.map(it => (model.disagreements(it), it.number)).filter(it => it.0 > 0)
  listed = reader.send(Server.disagreements.most(100))
  expect listed.total == disputed.size
  expect listed.first.map(it => (it.count, it.summary.number)) == disputed.sorted().reversed()
}

fn check_guidance(model: Model, reader: TestClient, report: Report) {
  advice = reader.send(Server.guidance.for_report(rated(report.places()), 100))
  expect advice.range.rungs() == model.ends(report)
  expect advice.exceptions == model.exceptions(report)
  expect advice.closest_exceptions.map(it => it.earlier.summary.number).sorted()
    == model.comparable_exceptions(report).map(it => it.number)
  for group in advice.groups {
    expected = model.precedents().filter(it => {
      model.is_within(report, it.report) == (group.relation is :worse | :same)
        and model.is_within(it.report, report) == (group.relation is :milder | :same)
    })

    expect group.closest.map(it => it.summary.number).sorted() == expected.map(it => it.number)
    expect group.by_rung
      == List.filled_by(6, rung => expected.count(it => model.rung(it.response) == rung))
  }
}

fn check_case(model: Model, reader: TestClient, entry: Entry) {
  case = reader.send(Server.cases.one(entry.number))
  expect case.summary.response == suggested_guide.ladder[entry.response].name
  expect (case.summary.fit, case.summary.status) == (entry.fit, entry.status)
  expect case.summary.is_exception == entry.is_exception
  expect (case.explanation is not none) == entry.is_exception
  expect case.ratings == rated(entry.report.places())
  expect case.edition == entry.edition
    and case.is_edition_current == (entry.edition == model.edition)
  expect case.remarks.map(it => it.action) == entry.history
  expect case.exceptions == entry.exceptions
  expect case.replaces == entry.replaces
  expect case.replaced_by == model.entries.first_where(it => it.replaces == entry.number)?.number

  expect reader.send(Server.related.to_case(entry.number)).disagreeing.total
    == model.disagreements(entry)
}

// Each round has a ruling and may mark one, since a list of steps alone would seldom build up a
// book with exceptions in it.
data Round { report: Report, response: Response, has_reason: Bool, marks: Pick?, then: Step }
type Rounds = List<Round> where 4 <= it.size <= 12

test "the server agrees with a plain model" (rounds: Rounds) with scenarios {
  set_time_limit(2m)
  play(() => {
    (admin, ann) = (admin_with_guide(), joined("ann"))
    var model = Model {}
    for round in rounds {
      take_step(edit model, admin, ann, :rule(round.report, round.response, round.has_reason, none))
      if round.marks is some(pick) {
        take_step(edit model, admin, ann, :act(:mark_exception, pick, true))
      }

      take_step(edit model, admin, ann, round.then)
      check_lists(model, ann)
      check_guidance(model, ann, round.report)
    }

    for entry in model.entries { check_case(model, ann, entry) }
  })
}
