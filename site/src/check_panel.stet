// Where a safety officer accepts a unit's reply, or sends it back.
import icons { Icon }
import widgets/dialog { Dialog }
import ../../src/checks
import ../../src/responses { Finding, Note }
import ../../src/subjects { Subject }
import ../../src/unit_replies { ShownWording, UnitReply }
import ./deciding { any_change, deciding_on }
import ./labels { StandingBadge, equipment_text }
import ./layout { FormButtons, TextArea }
import ./wordings { Byline, PlanFacts, stance_heading }

// `current` is the wording that's on the screen. If it's reworded while the officer is reading, or
// the unit's tagged equipment changes, their first press is stopped.
pub view CheckButtons(number: Int, reply: UnitReply, current: ShownWording) {
  live decision =
    deciding_on(Subject { position: current.position, kinds: reply.tagged_ids }, any_change)
  var chosen: Finding? = none

  fn send(finding: Finding, note: Note) {
    await @decision.press(
      seen => await Server.checks.add(number, reply.unit_id, seen, finding, note)
    )
    if @chosen == finding { @chosen = none }
  }

  if reply.checking.why_not is some(reason) { <p class="alert barred">{reason}</p> }
  if reply.checking.may_send_back {
    <div class="row tools">
      if reply.checking.may_accept {
        <button aria-label="Accept {reply.name}'s reply" on.click={@chosen = :accepted}>
          <Icon name={icons.shield_check}/>"Accept"
        </button>
      }
      <button aria-label="Send back {reply.name}'s reply" on.click={@chosen = :sent_back}>
        <Icon name={icons.undo_2}/>"Send back"
      </button>
    </div>
  }
  if @chosen is some(finding) {
    <Dialog aria-label="Check a reply" on.close={@chosen = none}>
      // allow(unchecked-edit): the note starts blank, and replaces nothing.
      <form on.submit={await send(finding, form)}>
        <div class="row">
          <h2 class="grow">"{reply.name}'s reply"</h2><StandingBadge standing={reply.standing}/>
        </div>
        <div>
          <h4 class="eyebrow">{stance_heading(current.answer.stance)}</h4>
          <blockquote class="words" dir="auto">{current.answer.text}</blockquote>
          <PlanFacts answer={current.answer}/>
          if current.origin is not none { <Byline wording={current}/> }
        </div>
        <p class="byline">{equipment_text(reply.tagged_equipment)}</p>
        if finding is :accepted {
          <TextArea label="What you checked (optional)" name="note"/>
        } else {
          <TextArea label="Why you're sending it back" name="note" required/>
        }
        <FindingButtons
          finding={finding}
          reply={reply}
          is_plan={current.answer.stance is :planned(_)}
          on.cancel={@chosen = none}
        />
      </form>
    </Dialog>
  }
}

// The reply may have been reworded, or checked by another officer, since the dialog opened.
view FindingButtons(finding: Finding, reply: UnitReply, is_plan: Bool, on.cancel) {
  if finding is :accepted and reply.checking.may_accept {
    <p class="muted">
      "Your name goes beside these words, for this equipment."
      if is_plan { " The target becomes the unit's deadline." }
    </p>
    <FormButtons save="Accept these words" on.cancel={on.cancel()}/>
  } else if finding is :sent_back and reply.checking.may_send_back {
    <p class="muted">
      "The unit is then unsettled until it rewords its reply. This can't be undone."
    </p>
    <FormButtons save="Send it back" on.cancel={on.cancel()}/>
  } else {
    <p class="alert" role="status">
      if finding is :accepted {
        "It can no longer be accepted."
      } else {
        "It can no longer be sent back."
      }
    </p>
    <footer><button type="button" on.click={on.cancel()}>"Close"</button></footer>
  }
}
