// The form in which a moderator describes a report, rates it, sees the range and records a ruling.
import calls { CallError }
import drafts
import editing { Draft }
import notices { Notices }
import router
import widgets/dialog
import widgets/toasts
import ../../share/stops { Stop }
import ../../share/writing { Details, Title }
import ../../src/cases { Case }
import ../../src/editions { CurrentGuide }
import ../../src/guidance
import ../../src/rulings { Decision }
import ./earlier_cases { EarlierCases }
import ./factor_picker { Doubts, FactorPicker }
import ./layout { Field, NoSubmitOnEnter }
import ./response_picker { ResponsePicker }

// To rule on a report again, pass the case that was `overturned`.
pub view RulingForm(current: CurrentGuide, case_count: Int, overturned: Case? = none) {
  var draft = Draft<Decision>.blank().preset((edit new) => {
    new.edition.set(current.edition)
    start_from(edit new, overturned)
  })

  live is_edited = has_edits(@draft, overturned)
  var last_case_when_begun: Int? = none

  // As a preset, the last known case would put a draft behind "Continue here" whenever a colleague
  // had ruled. So it's an edit, and is kept out of a draft that has no others. A draft that comes
  // back without one is left so, since there's no telling when it was begun.
  task keep_last_known_case {
    restart on @is_edited

    known = @draft.last_known_case.value()
    if @is_edited {
      @draft.last_known_case.set(if known is none { @last_case_when_begun } else { known })
    } else {
      @last_case_when_begun = known
      @draft.last_known_case.set(none)
      @draft.last_named_exception.set(none)
    }
  }

  // A reset doesn't reach the factors' buttons, which aren't fields of the form. One that she had
  // pressed would keep the next ruling begun, by an old edition, so they're drawn afresh.
  var times_cleared = 0

  var limit: Size = 4
  var known_cases = case_count  // This stays as it was when the screen opened.

  // A new edition may take away a level that's in the draft, so this is what's shown and sent.
  live ratings = current.guide.ratings_of(@draft.level_ids.value() else [])
  live latest = Server.guidance.for_report(@ratings, @limit)
  live advice = calls.keep_previous(@latest)

  // A handler keeps the `current` that it began with, so after a wait it has to read this.
  live refreshed = Server.editions.current()

  fn rate(factor_id: Int, level_id: Int?) {
    others = @ratings.values().filter(id => id != @ratings.get(factor_id))
    @draft.level_ids.set(if level_id is some(id) { others + [id] } else { others })
  }

  <form
    edits={edit @draft}
    key={1}
    on.input={@last_case_when_begun = @last_case_when_begun else case_count}
    on.submit={
      @draft.level_ids.set(@ratings.values())
      number = await Server.rulings.record(overturned?.summary.number, form) catch error {
        note_stop(edit @draft, error, @refreshed?.edition else current.edition)
        fail error
      }

      toasts.show("Recorded as case {number}.", kind: :success)
      router.push("/cases/{number}")
    }
  >
    <NoSubmitOnEnter/>
    <drafts.Autosave name="ruling"/>
    <div class="desk">
      <div class="stack">
        <section class="card stack">
          <ReportFields title={edit @draft.title} details={edit @draft.details}/>
        </section>
        <section class="card stack">
          <hgroup>
            <h2>"How serious was it?"</h2>
            <p>"Leave a factor unknown if you can't tell. It then counts as its mildest level."</p>
          </hgroup>
          for factor in current.guide.active_factors() {
            <FactorPicker
              key={@times_cleared}
              factor={factor}
              level_id={@ratings.get(factor.id)}
              on.pick={rate(factor.id, value)}
            />
          }

          // On a blank form every factor is in doubt, which isn't worth saying.
          if @advice.value is some(shown) and not @ratings.is_empty() { <Doubts advice={shown}/> }
        </section>
      </div>
      <aside class="card stack" aria-label="Your ruling" class.stale={@advice.is_stale}>
        if @latest.failure is some(failure) { <p class="alert danger">{failure.message}</p> }
        if @advice.value is some(shown) {
          <ResponsePicker
            advice={shown}
            is_replacement={overturned is not none}
            response_id={edit @draft.response_id}
            reason={edit @draft.reason}
          />
          if overturned is not none {
            <p class="alert">"This replaces an overturned ruling, so it will go for review."</p>
          }
          <div class="row">
            <button class="primary">"Record the ruling"</button>
            <button
              type="button"
              class="ghost"
              on.click={
                if await dialog.confirm("Clear this form?", accept: "Clear it") {
                  form.reset()
                  @times_cleared += 1
                  @last_case_when_begun = none
                }
              }
            >
              "Start over"
            </button>
          </div>
        }

        // At the form's end, a refusal would come after all of the earlier cases.
        <Notices class="form-error" fields_shown_elsewhere/>
      </aside>
      if @advice.value is some(shown) {
        <EarlierCases
          advice={shown}
          ratings={@ratings}
          known_cases={@known_cases}
          on.more={@limit += 10}
        />
      }
    </div>
  </form>
}

fn start_from(edit new: Draft<Decision>, overturned: Case?) {
  case = overturned else return
  new.title.set(Title.of(case.summary.title) else panic("it was saved as a title"))
  new.details.set(Details.of(case.details) else panic("they were saved as details"))
  new.level_ids.set(case.ratings.values())
}

// Whether the moderator has changed anything that the form started with.
fn has_edits(draft: Draft<Decision>, overturned: Case?) -> Bool {
  var start = Draft<Decision>.blank()
  start_from(edit start, overturned)
  (start.edition, start.last_known_case) = (draft.edition, draft.last_known_case)
  start.last_named_exception = draft.last_named_exception
  draft != start
}

// Now that she has been told, her next try is by the edition on her screen, and knows of the case
// that stopped her.
pub fn note_stop(edit draft: Draft<Decision>, error: CallError, shown_edition: Int) {
  match Stop.from_code(error.code) {
    some(:new_edition) => draft.edition.set(shown_edition)
    some(:precedent(told)) =>
      draft.last_known_case.set(max(told, draft.last_known_case.value() else 0))
    some(:exception(told)) =>
      draft.last_named_exception.set(max(told, draft.last_named_exception.value() else 0))
    some(:cannot_repeat) | none => {}
  }
}

// The other attributes go to the title's field.
pub view ReportFields(edit title: Draft<Title>, edit details: Draft<Details>, ...input) {
  <Field
    label="What was reported?"
    value={edit @title}
    placeholder="One line, to find it by later"
    autocomplete="off"
    ...
  />
  <div>
    <label>
      "Details"
      <textarea
        value={edit @details}
        placeholder="Quotes, links and context. The whole team can read this, and it can't be changed later."
      ></textarea>
    </label>
  </div>
}
