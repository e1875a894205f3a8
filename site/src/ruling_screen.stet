// The screens for ruling on a new report, and on one whose ruling was overturned.
import ../../src/account
import ../../src/cases
import ../../src/editions
import ./guide_screen { NoGuide }
import ./layout { Shell }
import ./ruling_form { RulingForm }

view NewRuling() at "/" in Shell {
  live current = await Server.editions.current()
  live me = await Server.account.me()
  live counts = await Server.cases.counts()

  <title>"New ruling"</title>
  if @current.published is none {
    <NoGuide me={@me}/>
  } else {
    <header>
      <hgroup>
        <h1>"New ruling"</h1>
        <p>"Rate the report to see what like cases got. Nothing is saved until you record it."</p>
      </hgroup>
    </header>
    <RulingForm current={@current} case_count={@counts.total}/>
  }
}

view RuleAgain(number: Int) at "/cases/{number}/again" in Shell {
  live current = await Server.editions.current()
  live counts = await Server.cases.counts()
  live case = await Server.cases.one(number)

  <title>"Rule again on case {number}"</title>
  <header>
    <hgroup>
      <h1>"Rule again"</h1>
      <p>
        "This starts from "
        <a href="/cases/{number}">"case {number}"</a>
        ". Check its ratings before you rule."
      </p>
    </hgroup>
  </header>
  if @case.summary.status is not :overturned {
    <p class="alert">"Case {number} still stands, so it can't be ruled on again."</p>
  } else {
    if @case.replaced_by is some(replacement) {
      <p class="alert warning">"This report has been ruled on again, as case {replacement}."</p>
    }
    <RulingForm current={@current} case_count={@counts.total} overturned={@case}/>
  }
}
