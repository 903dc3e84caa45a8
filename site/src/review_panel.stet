// Where a supervisor endorses another unit's dismissal, or challenges it.
import icons { Icon }
import locale
import widgets/dialog { Dialog }
import ../../src/replies
import ../../src/responses { Note, Verdict }
import ../../src/subjects { Subject }
import ../../src/unit_replies { ShownWording, UnitReply }
import ./deciding { any_change, deciding_on }
import ./labels { equipment_text }
import ./layout { FormButtons, TextArea }
import ./wordings { Byline }

// `current` is the wording that's on the screen. If it's reworded while the supervisor is reading,
// or the unit's tagged equipment changes, their first press is stopped.
pub view ReviewButtons(number: Int, reply: UnitReply, current: ShownWording) {
  live decision =
    deciding_on(Subject { position: current.position, kinds: reply.tagged_ids }, any_change)
  live is_dismissal = current.answer.stance is :dismissed
  var chosen: Verdict? = none

  fn send(verdict: Verdict, note: Note) {
    await @decision.press(
      seen => await Server.replies.review(number, reply.unit_id, seen, verdict, note)
    )
    if @chosen == verdict { @chosen = none }
  }

  if reply.review.why_not is some(reason) { <p class="alert barred">{reason}</p> }
  if reply.review.may_endorse or reply.review.may_challenge {
    <div class="row tools">
      if reply.review.may_endorse {
        <button aria-label="Endorse {reply.name}'s dismissal" on.click={@chosen = :endorsed}>
          <Icon name={icons.check_check}/>"Endorse"
        </button>
      }
      if reply.review.may_challenge {
        <button aria-label="Challenge {reply.name}'s dismissal" on.click={@chosen = :challenged}>
          <Icon name={icons.flag}/>"Challenge"
        </button>
      }
    </div>
  }
  if @chosen is some(verdict) {
    <Dialog aria-label="Review a dismissal" on.close={@chosen = none}>
      // allow(unchecked-edit): the note starts blank, and replaces nothing.
      <form on.submit={await send(verdict, form)}>
        if @is_dismissal {
          <h2>"{reply.name} says it can't happen there"</h2>
        } else if current.answer.stance is :planned(_) {
          <h2>"{reply.name}'s reply is now a plan"</h2>
        } else {
          <h2>"{reply.name}'s reply now reports a change"</h2>
        }
        <blockquote class="words" dir="auto">{current.answer.text}</blockquote>
        if current.origin is not none { <Byline wording={current}/> }
        <p class="byline">{equipment_text(reply.tagged_equipment)}</p>
        if verdict is :endorsed {
          <TextArea label="What you checked (optional)" name="note"/>
        } else {
          <TextArea label="Why you disagree" name="note" required/>
        }
        if @is_dismissal and reply.standing is not :sent_back {
          <VerdictButtons
            verdict={verdict}
            has_endorsed={reply.review.has_endorsed}
            on.cancel={@chosen = none}
          />
        } else {
          <p class="alert" role="status">
            if reply.standing is :sent_back { "A safety officer has sent it back. " }
            "It needs no review."
          </p>
          <footer><button type="button" on.click={@chosen = none}>"Close"</button></footer>
        }
      </form>
    </Dialog>
  }
}

view VerdictButtons(verdict: Verdict, has_endorsed: Bool, on.cancel) {
  if verdict is :endorsed {
    <p class="muted">
      "Your name goes beside these words, and whoever wrote them can then never endorse your own dismissal of this lesson. Nor can anyone in their unit endorse your unit's."
    </p>
    <FormButtons save="Endorse these words" on.cancel={on.cancel()}/>
  } else {
    if has_endorsed { <p class="muted">"This takes back your endorsement."</p> }
    <FormButtons save="Send challenge" on.cancel={on.cancel()}/>
  }
}

pub view PossibleEndorsers(names: [Text]) {
  if names.is_empty() {
    <p class="alert danger endorsers">
      "No supervisor is free to endorse this. The unit has to make a change, or the safety officer has to appoint another supervisor."
    </p>
  } else {
    <p class="byline endorsers">"Can be endorsed by {locale.list(names, :disjunction)}."</p>
  }
}
