// The words of a reply, past and present, and the verdicts and checks on them.
import locale
import extra/diff_view
import extra/prose_diff
import ../../src/responses { Answer, Stance }
import ../../src/unit_replies { ShownCheck, ShownReview, ShownWording }
import ./labels { When }

pub const plan_heading = "What will change"

pub table stance_heading(stance: Stance) -> Str {
  :changed    => "What we changed"
  :dismissed  => "Why it can't happen here"
  :planned(_) => plan_heading
}

// This draws nothing unless the answer is a plan.
pub view PlanFacts(answer: Answer) {
  if answer.stance is :planned(plan) {
    <dl class="facts plan">
      <dt>"Meanwhile"</dt>
      <dd class="words" dir="auto">{plan.meanwhile}</dd>
      <dt>"Responsible"</dt>
      <dd class="words" dir="auto">{plan.responsible}</dd>
      <dt>"Target"</dt>
      <dd class="words">{locale.date(plan.target)}</dd>
    </dl>
  }
}

// A rewording may change any part of a plan, so all of them are compared.
fn whole_text(answer: Answer) -> Text {
  :planned(plan) = answer.stance else return answer.text
  [
    answer.text,
    "Meanwhile: {plan.meanwhile}",
    "Responsible: {plan.responsible}",
    "Target: {locale.date(plan.target)}",
  ].join("\n\n")
}

pub view CurrentWording(wording: ShownWording) {
  <div class="wording"><Words wording={wording}/></div>
  <Notes wording={wording} is_current={true}/>
}

// Once a wording has been sent back, nothing that was said in its favor counts.
view Notes(wording: ShownWording, is_current: Bool) {
  live stands = is_current and wording.checks.all(it => it.finding is not :sent_back)

  for i, review in wording.reviews key i { <ReviewNote review={review} stands={@stands}/> }
  for i, given in wording.checks key i {
    <CheckNote
      given={given}
      stands={if given.finding is :accepted { @stands } else { is_current }}
    />
  }
}

pub view Words(wording: ShownWording) {
  <h4 class="eyebrow">{stance_heading(wording.answer.stance)}</h4>
  <p class="words" dir="auto">{wording.answer.text}</p>
  <PlanFacts answer={wording.answer}/>
  <Byline wording={wording}/>
}

pub view Byline(wording: ShownWording) {
  <p class="byline">
    if wording.origin is some(origin) {
      "Written by " <bdi>{origin.writer}</bdi> " for " <bdi>{origin.unit_name}</bdi> ". Adopted by "
    }
    <bdi>{wording.author}</bdi> ", " <When moment={wording.written_at}/>
  </p>
}

view ReviewNote(review: ShownReview, stands: Bool) {
  <div
    class="review review-{review.verdict.name}"
    class.lapsed={not stands or review.next_verdict is not none or not review.uncovered.is_empty()}
  >
    <p>
      <strong>
        if review.verdict is :endorsed { "Endorsed by " } else { "Challenged by " }
        <bdi>{review.reviewer}</bdi>
        if review.next_verdict is some(next) {
          if next == review.verdict { " (replaced)" } else { " (taken back)" }
        } else if not stands {
          " (lapsed)"
        }
      </strong>
      <span class="byline"><When moment={review.reviewed_at}/></span>
    </p>
    <NoteBody uncovered={review.uncovered} note={review.note}/>
  </div>
}

view CheckNote(given: ShownCheck, stands: Bool) {
  <div
    class="review check review-{given.finding.name}"
    class.lapsed={not stands or not given.uncovered.is_empty()}
  >
    <p>
      <strong>
        if given.finding is :accepted { "Accepted by " } else { "Sent back by " }
        <bdi>{given.signature.officer}</bdi>
        if given.finding is :accepted and not stands { " (lapsed)" }
      </strong>
      <span class="byline"><When moment={given.signature.signed_at}/></span>
    </p>
    <NoteBody uncovered={given.uncovered} note={given.note}/>
  </div>
}

view NoteBody(uncovered: [Text], note: Str) {
  if not uncovered.is_empty() {
    <p class="warning uncovered">"Doesn't cover {locale.list(uncovered, :disjunction)}."</p>
  }
  if not note.is_blank() { <p class="words" dir="auto">{note}</p> }
}

// What the last rewording changed, and then each earlier wording, newest first.
pub view History(wordings: [ShownWording]) {
  if wordings.size > 1 {
    earlier = wordings[..wordings.size - 1]
    <details class="history">
      <summary>{earlier.size.with_noun("earlier wording", "earlier wordings")}</summary>
      <div class="stack">
        <div>
          <h4 class="eyebrow">"What the last rewording changed"</h4>
          <diff_view.Prose
            before={prose_diff.from_text(whole_text(wordings[wordings.size - 2].answer))}
            after={prose_diff.from_text(whole_text(wordings[wordings.size - 1].answer))}
            whole_text={true}
          />
        </div>
        for wording in earlier.reversed() {
          <div class="earlier"><Words wording={wording}/></div>
          <Notes wording={wording} is_current={false}/>
        }
      </div>
    </details>
  }
}
