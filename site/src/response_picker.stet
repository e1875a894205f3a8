// The part of the ruling form where a moderator sees the range, chooses a response and says why.
import editing { Draft }
import ../../share/range { Fit }
import ../../share/writing { Statement }
import ../../src/guidance { Guidance }
import ./range_views { Ladder, RangeSummary }

pub view ResponsePicker(
  advice: Guidance,
  edit response_id: Draft<Int>,
  edit reason: Draft<Statement?>,
) {
  live chosen_id = @response_id.value()
  live ladder = advice.guide.ladder
  live chosen_rung = @ladder.find_where(it => it.id == @chosen_id and not it.is_retired)
  live fit = @chosen_rung.map(rung => advice.range.fit(rung))

  <div>
    <h2 class="eyebrow">"What precedent suggests"</h2>
    <RangeSummary guide={advice.guide} range={advice.range}/>
  </div>
  <fieldset aria-label="Your response">
    <Ladder
      guide={advice.guide}
      range={advice.range}
      chosen_id={@chosen_id}
      harsher_label="Needs a reason"
    >
      view row(rung) {
        response = @ladder[rung]
        <label>
          if not response.is_retired {
            <input
              type="radio"
              name="response_id"
              value="{response.id}"
              aria-label={response.name}
              checked={edit @response_id}
            />
          }
          <span>
            {response.name}
            if response.is_retired { " (retired)" }
            <small class="tally">{tally(advice, rung)}</small>
          </span>
        </label>
      }
    </Ladder>
  </fieldset>
  if @fit is some(how) and warning(how) is some(words) {
    <p class="alert" class.warning={how is :harsher} role="status">{words}</p>
  }
  <div>
    <label class="reason">
      if @fit is some(:harsher) { "Reason (required)" } else { "Reason (optional)" }
      <textarea
        value={edit @reason}
        aria-label="Reason"
        aria-required={@fit is some(:harsher)}
      ></textarea>
    </label>
  </div>
}

// Counts the comparable cases that got this response, as in "2 worse cases, 1 milder case".
fn tally(advice: Guidance, rung: Int) -> Text {
  advice.groups
    .filter(group => group.by_rung[rung] > 0)
    .map(group => {
      kind = if group.relation is :same { "equal" } else { group.relation.name }
      group.by_rung[rung].with_noun("{kind} case", "{kind} cases")
    })
    .join(", ")
}

table warning(fit: Fit) -> Str? {
  :harsher => "A case at least as bad got less. Say what makes this one different. It will go for review."
  :milder  => "A case that was no worse got more. You may go ahead, and it will go for review."
  else     => none
}
