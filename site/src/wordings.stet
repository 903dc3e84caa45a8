// The words of a reply, past and present, and the verdicts on them.
import locale
import extra/diff_view
import extra/prose_diff
import ../../src/responses { Stance }
import ../../src/unit_replies { ShownReview, ShownWording }
import ./labels { When }

pub table stance_heading(stance: Stance) -> Str {
  :changed   => "What we changed"
  :dismissed => "Why it can't happen here"
}

pub view CurrentWording(wording: ShownWording) {
  <div class="wording"><Words wording={wording}/></div>
  for i, review in wording.reviews key i { <ReviewNote review={review} is_current={true}/> }
}

view Words(wording: ShownWording) {
  <h4 class="eyebrow">{stance_heading(wording.answer.stance)}</h4>
  <p class="words" dir="auto">{wording.answer.text}</p>
  <p class="byline"><bdi>{wording.author}</bdi> ", " <When moment={wording.written_at}/></p>
}

view ReviewNote(review: ShownReview, is_current: Bool) {
  <div
    class="review review-{review.verdict.name}"
    class.lapsed={
      not is_current or review.next_verdict is not none or not review.uncovered.is_empty()
    }
  >
    <p>
      <strong>
        if review.verdict is :endorsed { "Endorsed by " } else { "Challenged by " }
        <bdi>{review.reviewer}</bdi>
        if review.next_verdict is some(next) {
          if next == review.verdict { " (replaced)" } else { " (taken back)" }
        } else if not is_current {
          " (lapsed)"
        }
      </strong>
      <span class="byline"><When moment={review.reviewed_at}/></span>
    </p>
    if not review.uncovered.is_empty() {
      <p class="warning uncovered">
        "Doesn't cover {locale.list(review.uncovered, :disjunction)}."
      </p>
    }
    if not review.note.is_blank() { <p class="words" dir="auto">{review.note}</p> }
  </div>
}

// What the last rewording changed, and then each earlier wording, newest first.
pub view History(wordings: [ShownWording]) {
  if wordings.size > 1 {
    earlier = wordings[..wordings.size - 1]
    <details class="history">
      <summary>{earlier.size.with_noun("earlier wording", "earlier wordings")}</summary>
      <div class="stack">
        <div>
          <h4 class="eyebrow">"What the last rewording changed"</h4>
          <diff_view.Prose
            before={prose_diff.from_text(wordings[wordings.size - 2].answer.text)}
            after={prose_diff.from_text(wordings[wordings.size - 1].answer.text)}
            whole_text={true}
          />
        </div>
        for wording in earlier.reversed() {
          <div class="earlier"><Words wording={wording}/></div>
          for i, review in wording.reviews key i {
            <ReviewNote review={review} is_current={false}/>
          }
        }
      </div>
    </details>
  }
}
