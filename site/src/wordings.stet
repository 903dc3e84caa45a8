// The words of a reply.
import ../../src/responses { Stance }
import ../../src/unit_replies { ShownWording }
import ./labels { When }

pub table stance_heading(stance: Stance) -> Str {
  :changed   => "What we changed"
  :dismissed => "Why it can't happen here"
}

pub view CurrentWording(wording: ShownWording) {
  <div class="wording">
    <h4 class="eyebrow">{stance_heading(wording.answer.stance)}</h4>
    <p class="words" dir="auto">{wording.answer.text}</p>
    <p class="byline"><bdi>{wording.author}</bdi> ", " <When moment={wording.written_at}/></p>
  </div>
}
