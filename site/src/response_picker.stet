// The part of the ruling form where a moderator sees the range, chooses a response and says why.
import editing { Draft }
import ../../share/direction { isolated }
import ../../share/origin { Origin }
import ../../share/writing { Statement }
import ../../src/guidance { Guidance }
import ./range_views { Ladder, RangeSummary }
import ./reason_field { ReasonField }

pub view ResponsePicker(
  advice: Guidance,
  origin: Origin,
  edit response_id: Draft<Int>,
  edit reason: Draft<Statement?>,
) {
  live chosen_id = @response_id.value()
  live ladder = advice.guide.ladder

  <div>
    <h2 class="eyebrow">"What precedent suggests"</h2>
    <RangeSummary
      guide={advice.guide}
      range={advice.range}
      exceptions={advice.exceptions}
      is_current={true}
    />
  </div>
  <fieldset aria-label="Your response">
    <Ladder
      guide={advice.guide}
      range={advice.range}
      exceptions={advice.exceptions}
      chosen_id={@chosen_id}
      harsher_label="Needs a reason"
    >
      view row(rung) {
        response = @ladder[rung]
        <label>
          if not response.is_retired {
            <input
              type="radio"
              name="response_id"
              value="{response.id}"
              aria-label={response.name}
              checked={edit @response_id}
            />
          }
          <span>
            {isolated(response.name)}
            if response.is_retired { " (retired)" }
            <small class="tally">{tally(advice, rung)}</small>
          </span>
        </label>
      }
    </Ladder>
  </fieldset>
  <ReasonField advice={advice} chosen_id={@chosen_id} origin={origin} reason={edit @reason}/>
}

// Counts the comparable cases that got this response, as in "2 worse cases, 1 milder case".
fn tally(advice: Guidance, rung: Int) -> Text {
  advice.groups
    .filter(group => group.by_rung[rung] > 0)
    .map(group => {
      kind = if group.relation is :same { "equal" } else { group.relation.name }
      group.by_rung[rung].with_noun("{kind} case", "{kind} cases")
    })
    .join(", ")
}
