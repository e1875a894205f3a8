// The form in which a moderator describes a report, rates it, sees the range and records a ruling.
import calls
import drafts
import editing { Draft }
import notices { Notices }
import router
import widgets/dialog
import widgets/toasts
import ../../share/origin { Origin }
import ../../src/cases { Case }
import ../../src/editions { CurrentGuide }
import ../../src/guidance
import ../../src/rulings { Decision }
import ./beginning { Beginning, KeepLastCase, fill_preset, note_stop }
import ./earlier_cases { EarlierCases }
import ./factor_picker { Doubts, FactorPicker }
import ./layout { NoSubmitOnEnter }
import ./report_fields { ReportFields }
import ./response_picker { ResponsePicker }

// To rule on a report again, pass the case that was `overturned`.
pub view RulingForm(current: CurrentGuide, case_count: Int, overturned: Case? = none) {
  var draft = Draft<Decision>.blank()
    .preset((edit new) => { fill_preset(edit new, current.edition, overturned) })

  var beginning = Beginning()
  var limit: Size = 4
  var just_saved_after = case_count  // This stays as it was when the screen opened.

  // A new edition may take away a level that's in the draft, so this is what's shown and sent.
  live ratings = current.guide.ratings_of(@draft.level_ids.value() else [])
  live latest = Server.guidance.for_report(@ratings, @limit)
  live advice = calls.keep_previous(@latest)

  // A handler keeps the `current` that it began with, so after a wait it has to read this.
  live refreshed = Server.editions.current()

  fn rate(factor_id: Int, level_id: Int?) {
    others = @ratings.values().filter(id => id != @ratings.get(factor_id))
    @draft.level_ids.set(if level_id is some(id) { others + [id] } else { others })
  }

  <form
    edits={edit @draft}
    key={1}
    on.input={@beginning.note_edit(case_count)}
    on.submit={
      @draft.level_ids.set(@ratings.values())
      number = await Server.rulings.record(overturned?.summary.number, form) catch error {
        note_stop(edit @draft, error, @refreshed?.edition else current.edition)
        fail error
      }

      toasts.show("Recorded as case {number}.", kind: :success)
      router.push("/cases/{number}")
    }
  >
    <NoSubmitOnEnter/>
    <drafts.Autosave name="ruling"/>
    <KeepLastCase beginning={edit @beginning} draft={edit @draft} overturned={overturned}/>
    <div class="desk">
      <div class="stack">
        <section class="card stack">
          <ReportFields title={edit @draft.title} details={edit @draft.details}/>
        </section>
        <section class="card stack">
          <hgroup>
            <h2>"How serious was it?"</h2>
            <p>"Leave a factor unknown if you can't tell. It then counts as its mildest level."</p>
          </hgroup>
          for factor in current.guide.active_factors() {
            <FactorPicker
              key={@beginning.controls_key}
              factor={factor}
              level_id={@ratings.get(factor.id)}
              on.pick={rate(factor.id, value)}
            />
          }

          // On a blank form every factor is in doubt, which isn't worth saying.
          if @advice.value is some(shown) and not @ratings.is_empty() { <Doubts advice={shown}/> }
        </section>
      </div>
      <aside class="card stack" aria-label="Your ruling" class.stale={@advice.is_stale}>
        if @latest.failure is some(failure) { <p class="alert danger">{failure.message}</p> }
        if @advice.value is some(shown) {
          <ResponsePicker
            advice={shown}
            origin={Origin.new_or_replacing(overturned?.summary.number)}
            response_id={edit @draft.response_id}
            reason={edit @draft.reason}
          />
          if overturned is not none {
            <p class="alert">"This replaces an overturned ruling, so it will go for review."</p>
          }
          <div class="row">
            <button class="primary">"Record the ruling"</button>
            <button
              type="button"
              class="ghost"
              on.click={
                if await dialog.confirm("Clear this form?", accept: "Clear it") {
                  form.reset()
                  @beginning.start_over()
                }
              }
            >
              "Start over"
            </button>
          </div>
        }

        // At the form's end, a refusal would come after all of the earlier cases.
        <Notices class="form-error" fields_shown_elsewhere/>
      </aside>
      if @advice.value is some(shown) {
        <EarlierCases
          advice={shown}
          ratings={@ratings}
          just_saved_after={@just_saved_after}
          on.more={@limit += 10}
        />
      }
    </div>
  </form>
}
