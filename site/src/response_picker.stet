// The part of the ruling form where a moderator sees the range, chooses a response and says why.
import editing { Draft }
import notices
import ../../share/range { Objection, review_outlook }
import ../../share/writing { Statement }
import ../../src/guidance { Guidance }
import ./range_views { Ladder, RangeSummary }

pub view ResponsePicker(
  advice: Guidance,
  is_replacement: Bool,
  edit response_id: Draft<Int>,
  edit reason: Draft<Statement?>,
) {
  live chosen_id = @response_id.value()
  live ladder = advice.guide.ladder
  live chosen_rung = @ladder.find_where(it => it.id == @chosen_id and not it.is_retired)

  // What she'd be told if she recorded this with no reason.
  live refusal = if @chosen_rung is some(rung) {
    objection(advice, rung)?.refusal(advice.guide, advice.range.fit(rung), is_replacement)
  } else {
    none
  }

  live needs_reason = @refusal is not none
  live refusals_shown = notices.all.filter(it => {
    it.code?.starts_with("harsher_than_") == true and @reason.text().is_blank()
  })

  // A refusal takes the warning's place, so it has to go once a rating or a colleague outdates it.
  task dismiss_outdated_refusal {
    restart on @refusal

    for notice in @refusals_shown {
      if @refusal is some(words) and notice.text.ends_with(words) { continue }
      notice.choose(:dismiss)
    }
  }

  <div>
    <h2 class="eyebrow">"What precedent suggests"</h2>
    <RangeSummary
      guide={advice.guide}
      range={advice.range}
      exceptions={advice.exceptions}
      is_current={true}
    />
  </div>
  <fieldset aria-label="Your response">
    <Ladder
      guide={advice.guide}
      range={advice.range}
      exceptions={advice.exceptions}
      chosen_id={@chosen_id}
      harsher_label="Needs a reason"
    >
      view row(rung) {
        response = @ladder[rung]
        <label>
          if not response.is_retired {
            <input
              type="radio"
              name="response_id"
              value="{response.id}"
              aria-label={response.name}
              checked={edit @response_id}
            />
          }
          <span>
            {response.name}
            if response.is_retired { " (retired)" }
            <small class="tally">{tally(advice, rung)}</small>
          </span>
        </label>
      }
    </Ladder>
  </fieldset>
  if @refusals_shown.is_empty()
      and @chosen_rung is some(rung)
      and warning(advice, rung, is_replacement) is some(words) {
    <p class="alert" class.warning={@needs_reason} role="status">{words}</p>
  }
  <div>
    <label class="reason">
      if @needs_reason { "Reason (required)" } else { "Reason (optional)" }
      <textarea value={edit @reason} aria-label="Reason" aria-required={@needs_reason}></textarea>
    </label>
  </div>
}

// Counts the comparable cases that got this response, as in "2 worse cases, 1 milder case".
fn tally(advice: Guidance, rung: Int) -> Text {
  advice.groups
    .filter(group => group.by_rung[rung] > 0)
    .map(group => {
      kind = if group.relation is :same { "equal" } else { group.relation.name }
      group.by_rung[rung].with_noun("{kind} case", "{kind} cases")
    })
    .join(", ")
}

fn objection(advice: Guidance, rung: Int) -> Objection? {
  advice.range.objection(advice.exceptions, rung)
}

fn warning(advice: Guidance, rung: Int, is_replacement: Bool) -> Text? {
  fit = advice.range.fit(rung)
  if objection(advice, rung) is some(cause) {
    grounds: Text = if cause.is_exception {
      cause.grounds(advice.guide)
    } else {
      "A case at least as bad got less."
    }

    return "{grounds} Say what makes this one different. It {review_outlook(fit, is_replacement)}."
  }

  if fit is not :milder { return none }
  "A case that was no worse got more. You may go ahead, and it will go for review."
}
