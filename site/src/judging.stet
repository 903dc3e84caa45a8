// What a peer's verdict and an officer's check have in common. Each is a choice about a unit's
// current wording, which is confirmed in a dialog, with a note.
import calls { CallError, Seen }
import widgets/dialog { Dialog }
import ../../src/responses { Note }
import ../../src/subjects { Subject }
import ../../src/unit_replies { ShownWording, UnitReply }
import ./deciding { any_change, deciding_on }
import ./labels { equipment_text }
import ./layout { TextArea }

// `current` is the wording that's on the screen. If it's reworded while they're reading, or the
// unit's tagged equipment changes, their first press is stopped.
pub helper judging_of<T: Owned + Copy + Equal>(reply: UnitReply, current: ShownWording) {
  live decision =
    deciding_on(Subject { position: current.position, kinds: reply.tagged_ids }, any_change)

  pub var chosen: T? = none  // The dialog is open while there's a choice.

  pub fn choose(choice: T) { @chosen = choice }

  pub fn close() { @chosen = none }

  pub fn confirm(choice: T, save: fn(Seen<Subject>) fails CallError) {
    await @decision.press(seen => await save(seen))
    if @chosen == choice { close() }
  }
}

// A choice that goes against the reply has to give a reason, which `reason_label` asks for.
pub view JudgingDialog(
  label: Str,
  reply: UnitReply,
  reason_label: Str?,
  words: view(),
  buttons: view(),
  on.confirm: Note,
  on.close,
) {
  fn confirm(note: Note) { await on.confirm(note) }

  <Dialog aria-label={label} on.close={on.close()}>
    // allow(unchecked-edit): the note starts blank, and replaces nothing.
    <form on.submit={await confirm(form)}>
      words()
      <p class="byline">{equipment_text(reply.tagged_equipment)}</p>
      if reason_label is some(asking) {
        <TextArea label={asking} name="note" required/>
      } else {
        <TextArea label="What you checked (optional)" name="note"/>
      }
      buttons()
    </form>
  </Dialog>
}
