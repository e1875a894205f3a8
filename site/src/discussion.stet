// What has been said and decided about a case, and the form that adds to that.
import avatar { Avatar }
import calls
import widgets/dialog
import widgets/relative_time { RelativeTime }
import ../../share/direction { isolated }
import ../../share/writing { Statement }
import ../../src/cases { Action, Case }
import ../../src/reviews { Reading }

data Wording { button: Str, done: Str }

table wording(action: Action) -> Wording {
  :note           => Wording { button: "Add a note", done: "added a note" }
  :ask_for_review => Wording { button: "Ask for a review", done: "asked for a review" }
  :uphold         => Wording { button: "Uphold", done: "upheld the ruling" }
  :overturn       => Wording { button: "Overturn", done: "overturned the ruling" }
  :mark_exception => Wording { button: "Mark as an exception", done: "marked it as an exception" }
  :make_precedent => Wording { button: "Make it a precedent again", done: "made it a precedent again" }
}

pub view Discussion(case: Case, on.more) {
  live hidden_count = case.remark_count - case.remarks.size

  <section class="card stack" aria-label="Notes and review">
    <h2>"Notes and review"</h2>
    if @hidden_count > 0 {
      <button type="button" on.click={on.more()}>
        "Show earlier notes ({@hidden_count.with_commas()})"
      </button>
    }
    if not case.remarks.is_empty() {
      <ol class="remarks">
        for i, remark in case.remarks key @hidden_count + i {
          <li>
            <Avatar name={remark.author}/>
            <div>
              <p class="heading">
                <span
                  class.danger={remark.action is :overturn}
                  class.success={remark.action is :uphold}
                >
                  <strong>{isolated(remark.author)}</strong> " {wording(remark.action).done}"
                </span>
                <RelativeTime at={remark.at} is_past={true} class="muted"/>
              </p>
              if remark.text is some(text) { <p class="written">{text}</p> }
            </div>
          </li>
        }
      </ol>
    }
    <RemarkForm case={case}/>
  </section>
}

view RemarkForm(case: Case) {
  live number = case.summary.number
  live reading = calls.deciding_on(Reading { number: @number, remark_count: case.remark_count })

  // Returns false if the administrator thinks better of it.
  fn send(choice: Action, text: Statement?) -> Bool {
    match choice {
      :note => await Server.reviews.add_note(@number, required(text, "Write your note first."))
      :ask_for_review =>
        await Server.reviews.ask(@number, required(text, "Say what should be looked at."))
      :uphold => await Server.reviews.uphold(@reading.seen, text)
      :overturn => {
        reason = required(text, "Say why you're overturning it.")
        if not await confirm_overturning(@number) { return false }
        await Server.reviews.overturn(@reading.seen, reason)
      }
      :mark_exception => {
        explanation = required(text, "Say why it's an exception.")
        await Server.reviews.mark_exception(@reading.seen, explanation)
      }
      :make_precedent => {
        explanation = required(text, "Say why it should be a precedent again.")
        await Server.reviews.make_precedent(@reading.seen, explanation)
      }
    }

    true
  }

  <form key={@number} on.submit={if await send(form) { form.reset() }}>
    <div>
      <textarea
        name="text"
        aria-label="Your note or reason"
        placeholder="Your note or reason"
      ></textarea>
    </div>
    <div class="row">
      for choice in case.actions key choice {
        <button
          name="choice"
          value={choice.name}
          class.primary={choice is :uphold}
          class.danger={choice is :overturn}
        >
          {wording(choice).button}
        </button>
      }
    </div>
  </form>
}

fn required(text: Statement?, prompt: Str) -> Statement {
  text else fail calls.invalid(prompt, field: "text")
}

fn confirm_overturning(number: Int) -> Bool {
  await dialog.confirm(
    "Overturn case {number}?",
    detail: "It will stay in the book, but will never guide another case. This can't be undone.",
    accept: "Overturn it",
    is_destructive: true,
  )
}
