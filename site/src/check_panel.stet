// Where a safety officer accepts a unit's reply, or sends it back.
import icons { Icon }
import ../../src/checks
import ../../src/responses { Finding, Note }
import ../../src/unit_replies { ShownWording, UnitReply }
import ./judging { JudgingDialog, judging_of }
import ./labels { Barred, StandingBadge }
import ./layout { FormButtons, OnlyClose }
import ./wordings { Byline, PlanFacts, stance_heading }

pub view CheckButtons(number: Int, reply: UnitReply, current: ShownWording) {
  live checking = judging_of<Finding>(reply, current)

  fn send(finding: Finding, note: Note) {
    await @checking.confirm(
      finding,
      seen => await Server.checks.add(number, reply.unit_id, seen, finding, note),
    )
  }

  <Barred reason={reply.checking.why_not}/>
  if reply.checking.may_send_back {
    <div class="row tools">
      if reply.checking.may_accept {
        <button aria-label="Accept {reply.name}'s reply" on.click={@checking.choose(:accepted)}>
          <Icon name={icons.shield_check}/>"Accept"
        </button>
      }
      <button aria-label="Send back {reply.name}'s reply" on.click={@checking.choose(:sent_back)}>
        <Icon name={icons.undo_2}/>"Send back"
      </button>
    </div>
  }
  if @checking.chosen is some(finding) {
    <JudgingDialog
      label="Check a reply"
      reply={reply}
      reason_label={if finding is :sent_back { "Why you're sending it back" } else { none }}
      on.confirm={await send(finding, value)}
      on.close={@checking.close()}
    >
      view words() { <CheckedWords reply={reply} current={current}/> }
      view buttons() {
        <FindingButtons
          finding={finding}
          reply={reply}
          is_plan={current.answer.stance is :planned(_)}
          on.cancel={@checking.close()}
        />
      }
    </JudgingDialog>
  }
}

view CheckedWords(reply: UnitReply, current: ShownWording) {
  <div class="row">
    <h2 class="grow">"{reply.name}'s reply"</h2><StandingBadge standing={reply.standing}/>
  </div>
  <div>
    <h4 class="eyebrow">{stance_heading(current.answer.stance)}</h4>
    <blockquote class="words" dir="auto">{current.answer.text}</blockquote>
    <PlanFacts answer={current.answer}/>
    if current.origin is not none { <Byline wording={current}/> }
  </div>
}

// The reply may have been reworded, or checked by another officer, since the dialog opened.
view FindingButtons(finding: Finding, reply: UnitReply, is_plan: Bool, on.cancel) {
  if finding is :accepted and reply.checking.may_accept {
    <p class="muted">
      "Your name goes beside these words, for this equipment."
      if is_plan { " The target becomes the unit's deadline." }
    </p>
    <FormButtons save="Accept these words" on.cancel={on.cancel()}/>
  } else if finding is :sent_back and reply.checking.may_send_back {
    <p class="muted">
      "The unit is then unsettled until it rewords its reply. This can't be undone."
    </p>
    <FormButtons save="Send it back" on.cancel={on.cancel()}/>
  } else {
    <OnlyClose on.close={on.cancel()}>
      if finding is :accepted {
        "It can no longer be accepted."
      } else {
        "It can no longer be sent back."
      }
    </OnlyClose>
  }
}
