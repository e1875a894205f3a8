// Where an administrator edits the whole guide, and publishes it as one new edition.
import drafts
import editing { Draft }
import router
import widgets/toasts
import ../../share/guide { Guide }
import ../../share/suggested { suggested_guide }
import ../../src/editions
import ./guide_fields { FactorsEditor, LadderEditor }
import ./layout { NoSubmitOnEnter, Shell }

view GuideEditor() at "/guide/edit" in Shell {
  live editable = await Server.editions.to_edit()
  live is_first = @editable.guide == Guide {}
  var draft = Draft.of(@editable.guide).preset((edit new) => {
    if @is_first { new.set(suggested_guide) }
  })

  <title>"Edit the guide"</title>
  <header>
    <hgroup>
      <h1>
        if @is_first { "Set up the guide" } else { "Edit the guide" }
      </h1>
      <p>
        if @is_first {
          "Here's a suggestion to start from. Change it to suit your community."
        } else {
          "Earlier cases are compared in the order that you set here, and a new factor counts as mildest in all of them. "
          "What a ruling has used can't be removed. To change what something means, retire it and add another."
        }
      </p>
    </hgroup>
  </header>
  <form
    edits={edit @draft}
    key={1}
    on.submit={
      await Server.editions.publish(form)
      toasts.show("The guide is published.", kind: :success)
      router.push("/guide")
    }
  >
    <NoSubmitOnEnter/>
    <drafts.Autosave name="guide"/>
    <div class="columns">
      <FactorsEditor used_ids={@editable.used_ids} factors={edit @draft.factors}/>
      <LadderEditor used_ids={@editable.used_ids} ladder={edit @draft.ladder}/>
    </div>
    <footer>
      <button class="primary">"Publish"</button>
      <button
        type="button"
        on.click={
          form.reset()
          router.push("/guide")
        }
      >
        "Cancel"
      </button>
    </footer>
  </form>
}
