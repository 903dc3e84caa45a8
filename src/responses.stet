// The saved record of all that has been said about the replies to one lesson. Nothing in it is ever
// edited or removed. Rewording a reply adds a wording, and changing one's mind adds a review or a
// check. The parts in responses/ say what follows from the record, and what may be added to it.
import time
import ../share/spelling { says_something }
import ../share/standing { Standing }
import ./records { Remark, Signature, UserName }

must not panic

part responses/credit, responses/swaps, responses/standings, responses/deadlines
part responses/objections, responses/reviewing, responses/checking, responses/adopting

// `meanwhile` says what keeps people safe until the work is done. `responsible` is free text, since
// that person needn't have an account.
pub data Plan { meanwhile: Remark, responsible: UserName, target: time.Date }

// A unit has changed something, dismissed the lesson as one that can't happen there, or planned a
// change.
pub type Stance = changed | dismissed | planned(Plan)

pub type Explanation = Text
  where not it.is_blank() and it.char_count() <= 3_000, "Explain it, in up to 3,000 characters."

pub data Answer { stance: Stance, text: Explanation }

pub fn Answer.plan(self) -> Plan? {
  if @stance is :planned(plan) { plan } else { none }
}

// Who first wrote the words of an adopted wording, and for which unit. `hand_ids` has everyone who
// had a hand in that first wording, including its writer.
pub data Origin { writer_id: Text, unit_id: Text, hand_ids: List<Text> }
  where hand_ids.has(writer_id)

// One version of a unit's reply. The unit's last wording is its current one. If it has an `origin`,
// its author is the supervisor who adopted it.
pub data Wording {
  unit_id: Text,
  author_id: Text,
  answer: Answer,
  written_at: Moment,

  // Only an earlier release saved one that does. If it's a change, it needs no acceptance.
  predates_checks: Bool = true,
  origin: Origin? = none,
}

pub type Verdict = endorsed | challenged
pub type Note = Text where it.char_count() <= 1_000, "Keep it to 1,000 characters."

// A peer's verdict on the wording that is at `position` among the lesson's wordings.
pub data Review {
  position: Size,
  reviewer_id: Text,
  verdict: Verdict,
  note: Note,
  reviewed_at: Moment,

  // When they pressed, they supervised `from_unit`, and the unit under review had these tagged
  // `kinds` of equipment. Earlier releases saved neither.
  from_unit: Text? = none,
  kinds: List<Text>? = none,
}

pub type Finding = accepted | sent_back

// A safety officer's finding on the wording that is at `position`. The unit then had these tagged
// `kinds` of equipment.
pub data Check {
  position: Size,
  finding: Finding,
  note: Note,
  kinds: List<Text>,
  signature: Signature,
}

// Each list is oldest first.
pub data Responses {
  wordings: List<Wording> = [],
  reviews: List<Review> = [],
  checks: List<Check> = [],
}
  where reviews.all(review => review.position < wordings.size)
    and checks.all(it => it.position < wordings.size)

// ## Wordings

// Returns the position of the unit's current wording.
pub fn Responses.current(self, unit_id: Str) -> Size? {
  // The rules and the code both call this.
  claim every position: Int { (result == position) == @is_current(unit_id, position) }

  // The page imports this file, and a release of that proves its guards only from short claims.
  claim if result is some(position) { position < @wordings.size }

  @wordings.find_last_where(wording => wording.unit_id == unit_id)
}

pub spec fn Responses.is_current(self, unit_id: Str, position: Int) -> Bool {
  0 <= position < @wordings.size
    and @wordings[position].unit_id == unit_id
    and every later in position + 1..@wordings.size { @wordings[later].unit_id != unit_id }
}

pub fn Responses.answer_of(self, unit_id: Str) -> Answer? {
  claim result
    == if @current(unit_id) is some(position) { some(@wordings[position].answer) } else { none }

  @wordings[try @current(unit_id)].answer
}

pub fn Responses.add_wording(edit self, wording: Wording) {
  claim @wordings == old @wordings + [wording]
    and @reviews == old @reviews
    and @checks == old @checks
  claim if (old self).has_no_swap() { @has_no_swap() }
  claim if (old self).has_no_unit_swap() { @has_no_unit_swap() }
  claim every id: Text { @agreed_target(id) == (old self).agreed_target(id) }

  // No new wording can ride on an endorsement of an earlier one, even if it's the same text.
  claim if wording.answer.stance is :dismissed {
    every kinds: List<Text> {
      kinds.is_empty() or not is_answered(self, wording.unit_id, kinds)
    }
  }

  // Nor on an acceptance.
  claim if wording.answer.stance is not :dismissed and not wording.predates_checks {
    every kinds: List<Text> { not is_answered(self, wording.unit_id, kinds) }
  }

  @wordings.push(wording)
}
