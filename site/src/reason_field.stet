// A ruling's reason, and the warning that says when one is needed or the ruling is milder.
import editing { Draft }
import notices
import ../../share/origin { Origin }
import ../../share/range { Objection, review_outlook }
import ../../share/stops { Stop }
import ../../share/writing { Statement }
import ../../src/guidance { Guidance }

// In a repeat, by "Same again", the field is left out unless it's needed or has something in it.
pub view ReasonField(
  advice: Guidance,
  chosen_id: Int?,
  origin: Origin,
  edit reason: Draft<Statement?>,
) {
  live chosen_rung = advice.guide.ladder.find_where(it => it.id == chosen_id and not it.is_retired)

  // What she'd be told if she recorded this with no reason.
  live refusal = if @chosen_rung is some(rung) {
    objection(advice, rung)?.refusal(advice.guide, advice.range.fit(rung), origin)
  } else {
    none
  }

  live needs_reason = @refusal is not none
  live refusals_shown = notices.all.filter(it => {
    Stop.from_code(it.code) is some(:precedent(_) | :exception(_)) and @reason.text().is_blank()
  })

  // A refusal takes the warning's place, so it has to go once a rating or a colleague outdates it.
  task dismiss_outdated_refusal {
    restart on @refusal

    for notice in @refusals_shown {
      if @refusal is some(words) and notice.text.ends_with(words) { continue }
      notice.choose(:dismiss)
    }
  }

  if @refusals_shown.is_empty()
      and @chosen_rung is some(rung)
      and warning(advice, rung, origin) is some(words) {
    <p class="alert" class.warning={@needs_reason} role="status">{words}</p>
  }
  if origin is :repeat and not @needs_reason and @reason.text().is_empty() { return }
  <div>
    <label class="reason">
      if @needs_reason { "Reason (required)" } else { "Reason (optional)" }
      <textarea value={edit @reason} aria-label="Reason" aria-required={@needs_reason}></textarea>
    </label>
  </div>
}

fn objection(advice: Guidance, rung: Int) -> Objection? {
  advice.range.objection(advice.exceptions, rung)
}

fn warning(advice: Guidance, rung: Int, origin: Origin) -> Text? {
  fit = advice.range.fit(rung)
  if objection(advice, rung) is some(cause) {
    grounds: Text = if cause.is_exception {
      cause.grounds(advice.guide)
    } else {
      "A case at least as bad got less."
    }

    return "{grounds} Say what makes this one different. It {review_outlook(fit, origin)}."
  }

  if fit is not :milder { return none }
  "A case that was no worse got more. You may go ahead, and it will go for review."
}
