// Which verdicts the record allows, and adding one.
part of responses

// A supervisor, the unit that they're from, and the wording and the tagged equipment that they
// would give a verdict on.
pub data Occasion { reviewer_id: Text, from_unit: Text, position: Size, kinds: List<Text> }

// Returns why this supervisor may not give that verdict, or none if they may.
pub fn Responses.objection_to_verdict(self, occasion: Occasion, verdict: Verdict) -> Objection? {
  Occasion { reviewer_id, from_unit, position, kinds } = occasion
  wording = @wordings.get(position) else return :reworded
  if @current(wording.unit_id) != position { return :reworded }
  if @is_sent_back(position) { return :sent_back }
  if wording.answer.stance is :changed { return :not_a_dismissal }
  if wording.answer.stance is :planned(_) { return :is_a_plan }
  if @had_hand_in(reviewer_id, position) { return :own_wording }
  if verdict is :endorsed and @would_swap(reviewer_id, position) { return :swap }
  if @latest_review(reviewer_id, position) is some(latest) and latest.counts_as(verdict, kinds) {
    return :repeated
  }

  is_return = @reviews.any(it => it.from_unit == wording.unit_id and @endorses(it, from_unit))
  if verdict is :endorsed and is_return { :unit_swap } else { none }
}

pub fn Responses.latest_review(self, reviewer_id: Str, position: Size) -> Review? {
  @reviews.last_where(review => review.is_by(reviewer_id, position))
}

fn Review.is_by(self, reviewer_id: Str, position: Size) -> Bool {
  @position == position and @reviewer_id == reviewer_id
}

fn Occasion.review(self, verdict: Verdict, note: Note, reviewed_at: Moment) -> Review {
  Occasion { reviewer_id, from_unit, position, kinds } = self
  Review { position, reviewer_id, verdict, note, reviewed_at, from_unit, kinds }
}

pub fn Responses.add_review(
  edit self,
  occasion: Occasion,
  verdict: Verdict,
  note: Note,
  now: Moment,
) {
  spec review = occasion.review(verdict, note, now)
  claim if succeeds {
    @reviews == old @reviews + [review] and @wordings == old @wordings and @checks == old @checks
  }

  claim if (old self).has_no_swap() { @has_no_swap() }
  claim if (old self).has_no_unit_swap() { @has_no_unit_swap() }

  // The rules aren't kept by refusing everything. An endorsement of another unit's current
  // dismissal is only refused if that was sent back, or if it says nothing new, or would make a
  // swap of people or of units.
  claim if fails and review.verdict is :endorsed and (old self).is_open_to(occasion) {
    (old self).had_hand_in(review.reviewer_id, review.position) or any earlier in old @reviews {
      (old self).is_swap(earlier, review) or (old self).is_unit_swap(earlier, review)
    }
  }

  if @objection_to_verdict(occasion, verdict) is some(objection) { fail objection }

  @reviews.push(occasion.review(verdict, note, now))
}

spec fn Responses.is_open_to(self, occasion: Occasion) -> Bool {
  Occasion { reviewer_id, from_unit, position, kinds } = occasion
  @wordings.get(position) is some(wording)
    and wording.answer.stance is :dismissed
    and from_unit != wording.unit_id
    and @current(wording.unit_id) == position
    and not @is_sent_back(position)
    and @has_yet_to_review(reviewer_id, position, kinds)
}

// Any verdict that they've given on this wording left out one of these kinds.
pub spec fn Responses.has_yet_to_review(
  self,
  reviewer_id: Str,
  position: Size,
  kinds: [Text],
) -> Bool {
  every review in @reviews {
    if review.position == position and review.reviewer_id == reviewer_id {
      review.kinds is some(seen) and any kind in kinds { not seen.has(kind) }
    }
  }
}
