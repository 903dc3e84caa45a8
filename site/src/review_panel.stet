// Where a supervisor endorses another unit's dismissal, or challenges it.
import icons { Icon }
import locale
import ../../src/replies
import ../../src/responses { Note, Verdict }
import ../../src/unit_replies { ShownWording, UnitReply }
import ./judging { JudgingDialog, judging_of }
import ./labels { Barred }
import ./layout { FormButtons, OnlyClose }
import ./wordings { Byline }

pub view ReviewButtons(number: Int, reply: UnitReply, current: ShownWording) {
  live reviewing = judging_of<Verdict>(reply, current)

  fn send(verdict: Verdict, note: Note) {
    await @reviewing.confirm(
      verdict,
      seen => await Server.replies.review(number, reply.unit_id, seen, verdict, note),
    )
  }

  <Barred reason={reply.review.why_not}/>
  if reply.review.may_endorse or reply.review.may_challenge {
    <div class="row tools">
      if reply.review.may_endorse {
        <button
          aria-label="Endorse {reply.name}'s dismissal"
          on.click={@reviewing.choose(:endorsed)}
        >
          <Icon name={icons.check_check}/>"Endorse"
        </button>
      }
      if reply.review.may_challenge {
        <button
          aria-label="Challenge {reply.name}'s dismissal"
          on.click={@reviewing.choose(:challenged)}
        >
          <Icon name={icons.flag}/>"Challenge"
        </button>
      }
    </div>
  }
  if @reviewing.chosen is some(verdict) {
    <JudgingDialog
      label="Review a dismissal"
      reply={reply}
      reason_label={if verdict is :challenged { "Why you disagree" } else { none }}
      on.confirm={await send(verdict, value)}
      on.close={@reviewing.close()}
    >
      view words() {
        <ReviewedWords unit_name={reply.name} current={current}/>
      }
      view buttons() {
        <VerdictButtons
          verdict={verdict}
          reply={reply}
          is_dismissal={current.answer.stance is :dismissed}
          on.cancel={@reviewing.close()}
        />
      }
    </JudgingDialog>
  }
}

view ReviewedWords(unit_name: Str, current: ShownWording) {
  match current.answer.stance {
    :dismissed => <h2>"{unit_name} says it can't happen there"</h2>
    :planned(_) => <h2>"{unit_name}'s reply is now a plan"</h2>
    :changed => <h2>"{unit_name}'s reply now reports a change"</h2>
  }
  <blockquote class="words" dir="auto">{current.answer.text}</blockquote>
  if current.origin is not none { <Byline wording={current}/> }
}

// The reply may have been reworded or sent back since the dialog opened. Anything else that bars
// the verdict leaves the button there, and the server says why when it's pressed.
view VerdictButtons(verdict: Verdict, reply: UnitReply, is_dismissal: Bool, on.cancel) {
  if not is_dismissal or reply.standing is :sent_back {
    <OnlyClose on.close={on.cancel()}>
      if reply.standing is :sent_back { "A safety officer has sent it back. " }
      "It needs no review."
    </OnlyClose>
  } else if verdict is :endorsed {
    <p class="muted">
      "Your name goes beside these words, and whoever wrote them can then never endorse your own dismissal of this lesson. Nor can anyone in their unit endorse your unit's."
    </p>
    <FormButtons save="Endorse these words" on.cancel={on.cancel()}/>
  } else {
    if reply.review.has_endorsed { <p class="muted">"This takes back your endorsement."</p> }
    <FormButtons save="Send challenge" on.cancel={on.cancel()}/>
  }
}

pub view PossibleEndorsers(names: [Text]) {
  if names.is_empty() {
    <p class="alert danger endorsers">
      "No supervisor is free to endorse this. The unit has to make a change, or the safety officer has to appoint another supervisor."
    </p>
  } else {
    <p class="byline endorsers">"Can be endorsed by {locale.list(names, :disjunction)}."</p>
  }
}
