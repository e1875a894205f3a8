// What a moderator knew when she began a ruling: the guide's edition, and the last case. Her draft
// carries both to the server, which stops her once for anything newer. "Same again" is begun as it
// opens, so it has both as presets, and needs only `note_stop`.
import calls { CallError }
import editing { Draft }
import ../../share/stops { Stop }
import ../../share/writing { Details, Title }
import ../../src/cases { Case }
import ../../src/rulings { Decision }

// What the ruling form starts with. As a preset, the edition follows the guide until her first
// edit.
pub fn fill_preset(edit new: Draft<Decision>, edition: Int, overturned: Case?) {
  new.edition.set(edition)
  start_from(edit new, overturned)
}

fn start_from(edit new: Draft<Decision>, overturned: Case?) {
  case = overturned else return
  new.title.set(Title.of(case.summary.title) else panic("it was saved as a title"))
  new.details.set(Details.of(case.details) else panic("they were saved as details"))
  new.level_ids.set(case.ratings.values())
}

// On the ruling form, a ruling is begun by its first edit, and after "Start over" by the next.
pub type Beginning {
  // The last case at that edit, for as long as the draft can't hold it.
  last_case: Int? = none,

  // A reset doesn't reach controls that aren't fields of the form, such as the factors' buttons.
  // One that she had pressed would keep the next ruling begun, by an old edition. So they take this
  // key.
  pub readonly controls_key: Int = 0,
}

pub fn Beginning.new() -> Beginning { Beginning {} }

pub fn Beginning.note_edit(edit self, case_count: Int) { @last_case = @last_case else case_count }

// Call this along with the form's reset.
pub fn Beginning.start_over(edit self) {
  @last_case = none
  @controls_key += 1
}

// Moves the last case into the draft while that has edits, and out again if they're taken back. As
// a preset, it would put the draft behind "Continue here" whenever a colleague had ruled. So it's
// an edit, and is kept out of a draft that has no others, which would otherwise stay on the device.
pub view KeepLastCase(edit beginning: Beginning, edit draft: Draft<Decision>, overturned: Case?) {
  live is_edited = has_edits(@draft, overturned)

  task move_last_case {
    restart on @is_edited

    in_draft = @draft.last_known_case.value()
    if @is_edited {
      // A draft that comes back without one is left so, since there's no telling when it was begun.
      @draft.last_known_case.set(if in_draft is none { @beginning.last_case } else { in_draft })
    } else {
      @beginning.last_case = in_draft
      @draft.last_known_case.set(none)
      @draft.last_named_exception.set(none)
    }
  }
}

// Whether the moderator has changed anything that the form started with.
fn has_edits(draft: Draft<Decision>, overturned: Case?) -> Bool {
  var start = Draft<Decision>.blank()
  start_from(edit start, overturned)
  (start.edition, start.last_known_case) = (draft.edition, draft.last_known_case)
  start.last_named_exception = draft.last_named_exception
  draft != start
}

// Now that she has been told, her next try is by the edition on her screen, and knows of the case
// that stopped her.
pub fn note_stop(edit draft: Draft<Decision>, error: CallError, shown_edition: Int) {
  match Stop.from_code(error.code) {
    some(:new_edition) => draft.edition.set(shown_edition)
    some(:precedent(told)) =>
      draft.last_known_case.set(max(told, draft.last_known_case.value() else 0))
    some(:exception(told)) =>
      draft.last_named_exception.set(max(told, draft.last_named_exception.value() else 0))
    some(:cannot_repeat) | none => {}
  }
}
