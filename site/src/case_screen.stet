// One case, in the words of the guide that its moderator ruled by.
import drafts
import locale
import ../../share/direction { isolated }
import ../../src/cases { Case }
import ../../src/related
import ../../src/repeats
import ./related_cases { RelatedCases }
import ./discussion { Discussion }
import ./layout { Shell }
import ./marks { Explanation, FitBadge, RatingList, StatusMark }
import ./range_views { Ladder, RangeSummary }
import ./same_again { SameAgain }

view CaseScreen(number: Int, edit remarks: Size = 50) at "/cases/{number}" in Shell {
  live case = await Server.cases.one(number, @remarks)
  live related_cases = await Server.related.to_case(number)
  live offer = await Server.repeats.offer(number)
  live summary = @case.summary
  var is_repeating = @offer.obstacle is none and drafts.exists(same_again.draft_name)

  <title>"Case {number}"</title>
  <header>
    <hgroup>
      <h1>{@summary.title}</h1>
      <p>
        "Case {number}, ruled by {isolated(@summary.moderator)} on {locale.date_time(@summary.ruled_at)}"
        if @case.replaces is some(replaced) {
          ", in place of " <a href="/cases/{replaced}">"case {replaced}"</a>
        }
      </p>
    </hgroup>
    <div class="row">
      <StatusMark status={@summary.status}/>
      if @offer.obstacle is none and not @is_repeating {
        <button id="same-again" on.click={@is_repeating = true}>"Same again"</button>
      }
    </div>
  </header>
  <Notice case={@case}/>
  if @is_repeating {
    <SameAgain
      number={number}
      offer={@offer}
      on.close={
        @is_repeating = false
        if @offer.obstacle is none { Window.focus("same-again") }
      }
    />
  }
  <div class="desk">
    <Report case={@case}/>
    <Ruling case={@case}/>
    <div class="stack">
      <Discussion case={@case} on.more={@remarks += 50}/><RelatedCases cases={@related_cases}/>
    </div>
  </div>
}

view Notice(case: Case) {
  if case.summary.status is :overturned {
    <div class="alert danger notice">
      <span>"This ruling was overturned, so it no longer guides other cases."</span>
      if case.replaced_by is some(replacement) {
        <a href="/cases/{replacement}">"Ruled on again as case {replacement}"</a>
      } else {
        <a class="button small" href="/cases/{case.summary.number}/again">"Rule on it again"</a>
      }
    </div>
  } else if case.summary.status is :in_review {
    <p class="alert warning notice">
      if case.summary.is_exception {
        "This ruling is waiting for an administrator's review. It's still an exception meanwhile."
      } else {
        "This ruling is waiting for an administrator's review. It still guides other cases meanwhile."
      }
    </p>
  }
  if case.explanation is some(explanation) {
    <div class="alert exception">
      <p>
        <strong>"This ruling is an exception."</strong>
        " It sets no range, but a harsher ruling for a case that's no worse still needs a reason."
      </p>
      <Explanation remark={explanation}/>
    </div>
  }
}

view Report(case: Case) {
  <section class="card stack" aria-label="The report">
    <h2>"The report"</h2>
    if not case.details.is_blank() { <p class="written">{case.details}</p> }
    <RatingList factors={case.guide.active_factors()} ratings={case.ratings}/>
    if case.reason is some(reason) {
      <figure class="reason">
        <figcaption>"{isolated(case.summary.moderator)}'s reason"</figcaption>
        <blockquote class="written">{reason}</blockquote>
      </figure>
    }
  </section>
}

view Ruling(case: Case) {
  live objection = case.range.objection(case.exceptions, case.guide.rung(case.response_id))

  <aside class="card stack" aria-label="The ruling">
    <div>
      <h2 class="eyebrow">"Ruling"</h2>
      <p class="row verdict">
        <strong class.struck={case.summary.status is :overturned}>{case.summary.response}</strong>
        <FitBadge fit={case.summary.fit}/>
      </p>
    </div>
    <Ladder
      guide={case.guide}
      range={case.range}
      chosen_id={case.response_id}
      harsher_label="Harsher"
    >
      view row(rung) { <span>{case.guide.ladder[rung].name}</span> }
    </Ladder>
    <div class="earlier">
      <h2 class="eyebrow">"The range at the time"</h2>
      <RangeSummary guide={case.guide} range={case.range} exceptions={case.exceptions}/>
    </div>
    if @objection is some(cause) and cause.is_exception {
      number = cause.bound.case_number
      <p class="objection">
        "This needed a reason, since " <a href="/cases/{number}">"case {number}"</a>
        ", then an exception, was at least as bad, and got “{isolated(case.guide.ladder[cause.bound.rung].name)}”."
      </p>
    }
    if not case.is_edition_current {
      <small class="muted">
        "This is shown by edition {case.edition} of the guide, which has since changed."
      </small>
    }
  </aside>
}
