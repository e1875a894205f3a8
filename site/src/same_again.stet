// The form on a case's screen that gives its ratings and its response to one new report after
// another.
import calls
import drafts
import editing { Draft }
import ../../share/direction { isolated }
import ../../share/stops { Stop }
import ../../src/guidance
import ../../src/repeats { Offer }
import ../../src/rulings { Decision }
import ./beginning { note_stop }
import ./layout { NoSubmitOnEnter }
import ./marks { RatingList }
import ./reason_field { ReasonField }
import ./report_fields { ReportFields }

pub const draft_name = "same again"
const title_id = "same-again-title"
const recorded_id = "same-again-recorded"
const obstacle_id = "same-again-obstacle"

pub view SameAgain(number: Int, offer: Offer, on.close) {
  // How things stood when she opened this, or recorded the last one.
  var edition = offer.edition
  var last_known_case = offer.case_count

  var draft = Draft<Decision>.blank().preset((edit new) => {
    new.edition.set(@edition)
    new.last_known_case.set(@last_known_case)
    new.level_ids.set(offer.ratings.values())
    new.response_id.set(offer.response.id)
  })

  var recorded: (Int, Text)? = none

  // The new case has a range of its own, so it may need a reason that the old one didn't.
  live latest = Server.guidance.for_report(offer.ratings, 0)
  live advice = calls.keep_previous(@latest)

  // A handler keeps the `offer` that it began with, so after a wait it has to read this.
  live refreshed = Server.repeats.offer(number)

  task show_obstacle {
    run while offer.obstacle is not none

    Window.scroll_into_view(obstacle_id)
  }

  <section class="card stack" aria-label="The same ruling again">
    <hgroup>
      <h2>"The same ruling again"</h2>
      <p>"This records a new case in your name, with these ratings and this response."</p>
    </hgroup>
    <form
      edits={edit @draft}
      key={number}
      on.submit={
        @draft.level_ids.set(offer.ratings.values())
        title = Text(@draft.title.text())
        saved = await Server.repeats.record(number, form) catch error {
          // The obstacle is then already on her screen.
          if Stop.from_code(error.code) is some(:cannot_repeat)
              and @refreshed?.obstacle is not none {
            return
          }

          note_stop(edit @draft, error, @refreshed?.edition else offer.edition)
          fail error
        }

        @recorded = (saved, title)
        (@edition, @last_known_case) = (offer.edition, saved)
        form.reset()
        Window.focus(title_id)
        Window.scroll_into_view(recorded_id)
      }
    >
      <NoSubmitOnEnter/>
      <drafts.Autosave name={draft_name}/>
      <div class="shown">
        <RatingList factors={offer.factors} ratings={offer.ratings}/>
        <dl><dt>"Response"</dt><dd class="response">{offer.response.name}</dd></dl>
      </div>

      // This is by the field that then has the focus, so that a phone can show both.
      if @recorded is some((saved, title)) {
        <p id={recorded_id} class="alert success written" role="status">
          <span>
            "Recorded “{isolated(title)}” as " <a href="/cases/{saved}">"case {saved}"</a> "."
          </span>
        </p>
      }
      <ReportFields
        title={edit @draft.title}
        details={edit @draft.details}
        id={title_id}
        autofocus
      />
      if @latest.failure is some(failure) { <p class="alert danger">{failure.message}</p> }
      if @advice.value is some(shown) {
        <ReasonField
          advice={shown}
          chosen_id={if offer.obstacle is none { some(offer.response.id) } else { none }}
          origin={:repeat}
          reason={edit @draft.reason}
        />
      }
      if offer.obstacle is some(obstacle) {
        <p id={obstacle_id} class="alert danger" role="alert">
          "{obstacle} What you've typed here isn't recorded."
        </p>
      }
      <div class="row">
        if offer.obstacle is none {
          <button class="primary" disabled={@advice.value is none}>"Record a new case"</button>
        }
        <button
          type="button"
          class="ghost"
          on.click={
            form.reset()
            on.close()
          }
        >
          "Close"
        </button>
      </div>
    </form>
  </section>
}
