// Where an administrator edits the whole guide, and publishes it as one new edition.
import drafts
import editing { Draft }
import notices { Notice, Notices }
import router
import widgets/toasts
import ../../share/direction { isolated }
import ../../share/guide { Guide }
import ../../share/suggested { suggested_guide }
import ../../src/editions { Editable }
import ./guide_fields { FactorsEditor, LadderEditor }
import ./layout { NoSubmitOnEnter, Shell }

view GuideEditor() at "/guide/edit" in Shell {
  live editable = await Server.editions.to_edit()
  live is_first = @editable.guide == Guide {}
  var draft = Draft.of(@editable.guide).preset((edit new) => {
    if @is_first { new.set(suggested_guide) }
  })

  <title>"Edit the guide"</title>
  <header>
    <hgroup>
      <h1>
        if @is_first { "Set up the guide" } else { "Edit the guide" }
      </h1>
      <p>
        if @is_first {
          "Here's a suggestion to start from. Change it to suit your community."
        } else {
          "Earlier cases are compared in the order that you set here, and a new factor counts as mildest in all of them. "
          "What a ruling has used can't be removed. To change what something means, retire it and add another."
        }
      </p>
    </hgroup>
  </header>
  <form
    edits={edit @draft}
    key={1}
    on.submit={
      await Server.editions.publish(form) catch error {
        // She can't put it back herself, since a part that she adds gets a new id.
        if error.code == "part_in_use" and @draft.value() is some(edited) {
          @draft.set(with_used_parts(edited, @editable))
        }

        fail error
      }

      toasts.show("The guide is published.", kind: :success)
      router.push("/guide")
    }
  >
    <NoSubmitOnEnter/>
    <drafts.Autosave name="guide"/>
    <div class="columns">
      <FactorsEditor used_ids={@editable.used_ids} factors={edit @draft.factors}/>
      <LadderEditor used_ids={@editable.used_ids} ladder={edit @draft.ladder}/>
    </div>
    <footer>
      <button class="primary">"Publish"</button>
      <button
        type="button"
        on.click={
          form.reset()
          router.push("/guide")
        }
      >
        "Cancel"
      </button>
    </footer>
    <Notices class="stack">
      view show(notice) { <Question notice={notice}/> }
    </Notices>
  </form>
}

// Asks whose wording to keep, if a colleague has changed the same part. Stet would ask at the
// field, which may be out of sight, and would let her words reorder its own. It still shows all the
// rest.
view Question(notice: Notice) {
  if not notice.choices.any(it => it.choice is :keep_mine) { return }

  <div class="form-error">
    <p>{with_quote_isolated(notice.text)}</p>
    <div class="row"><notices.Buttons notice={notice}/></div>
  </div>
}

fn with_quote_isolated(text: Str) -> Text {
  (before, some(rest)) = text.cut_text("“") else return text
  parts = rest.split_text("”").list()
  quote = parts[..parts.size - 1].join("”")
  "{before}“{isolated(quote)}{rest[quote.size..]}"
}

// The edited guide, with whatever it had removed and a ruling has since used.
fn with_used_parts(take edited: Guide, saved: Editable) -> Guide {
  Editable { guide, used_ids } = saved
  put_back(edit edited.ladder, guide.ladder, used_ids, it => it.id)
  put_back(edit edited.factors, guide.factors, used_ids, it => it.id)
  for edit factor in edited.factors {
    was = guide.factors.first_where(it => it.id == factor.id) else continue
    put_back(edit factor.levels, was.levels, used_ids, it => it.id)
  }

  edited
}

// Each missing part goes after the nearest of those that it used to follow.
fn put_back<T: Copy + Owned>(
  edit parts: List<T>,
  saved: [T],
  used_ids: Set<Int>,
  id_of: fn(T) -> Int,
) {
  var next = 0
  for part in saved {
    if parts.find_where(it => id_of(it) == id_of(part)) is some(at) {
      next = at + 1
    } else if used_ids.has(id_of(part)) {
      parts.insert(next, part)
      next += 1
    }
  }
}
