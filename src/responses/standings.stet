// How a unit stands on the lesson. The brief's second promise, of completion, rests on this.
part of responses

// `kinds` is the tagged equipment that the unit has now.
pub fn Responses.standing(self, unit_id: Str, kinds: [Text]) -> Standing {
  claim result.is_settled == is_answered(self, unit_id, kinds)

  position = @current(unit_id) else return :unanswered
  if @is_sent_back(position) { return :sent_back }
  if @wordings[position].answer.stance is :changed {
    if @wordings[position].predates_checks { return :changed }
    return if @is_accepted(position, kinds) { :verified } else { :to_be_checked }
  }

  if @wordings[position].answer.stance is :planned(_) {
    return if @is_accepted(position, kinds) { :plan_agreed } else { :to_be_checked }
  }

  if kinds.is_empty() { return :not_equipped }
  if @has_verdict(position, :endorsed, kinds) { return :endorsed }
  if @has_verdict(position, :challenged, kinds) { :challenged } else { :awaiting }
}

fn Responses.has_verdict(self, position: Size, verdict: Verdict, kinds: [Text]) -> Bool {
  any i in 0..@reviews.size {
    @reviews[i].position == position
      and @reviews[i].counts_as(verdict, kinds)
      and @next_verdict(i) is none
  }
}

// A review stands until its reviewer gives another verdict on the same wording.
pub fn Responses.next_verdict(self, index: Size) -> Verdict? {
  review = try @reviews.get(index)
  @reviews[index + 1..].first_where(
    later => later.is_by(review.reviewer_id, review.position)
  )?.verdict
}

// An endorsement counts only while it covers all of the unit's tagged kinds.
fn Review.counts_as(self, verdict: Verdict, kinds: [Text]) -> Bool {
  @verdict == verdict and (verdict is :challenged or @leaves_out(kinds).is_empty())
}

// Returns those of the kinds that its author didn't see. One from an earlier release covers all.
pub fn Review.leaves_out(self, kinds: [Text]) -> List<Text> {
  seen = @kinds else return []
  kinds.filter(kind => not seen.has(kind))
}

pub fn Responses.is_sent_back(self, position: Size) -> Bool {
  // The rules and the code both call this.
  claim result == any it in @checks { it.position == position and it.finding is :sent_back }

  @checks.any(it => it.position == position and it.finding is :sent_back)
}

// An acceptance counts only while it covers all of the unit's tagged kinds by itself.
fn Responses.is_accepted(self, position: Size, kinds: [Text]) -> Bool {
  @checks.any(
    it => it.position == position and it.finding is :accepted and it.leaves_out(kinds).is_empty()
  )
}

// Returns those of the kinds that its officer didn't see.
pub fn Check.leaves_out(self, kinds: [Text]) -> List<Text> {
  kinds.filter(kind => not @kinds.has(kind))
}

// The owner's rule for one unit, which shares no helper with the code above.
pub spec fn is_answered(responses: Responses, unit_id: Str, kinds: [Text]) -> Bool {
  Responses { wordings, reviews, checks } = responses
  any w in 0..wordings.size {
    wordings[w].unit_id == unit_id
      and every later in w + 1..wordings.size { wordings[later].unit_id != unit_id }
      and every it in checks { it.position != w or it.finding is not :sent_back }
      and wordings[w].answer.stance is not :planned(_)
      and if wordings[w].answer.stance is :changed and not wordings[w].predates_checks {
        any it in checks {
          it.position == w
            and it.finding is :accepted
            and every kind in kinds { it.kinds.has(kind) }
        }
      }
      and if wordings[w].answer.stance is :dismissed and not kinds.is_empty() {
        any r in 0..reviews.size {
          reviews[r].position == w
            and reviews[r].verdict is :endorsed
            and if reviews[r].kinds is some(seen) {
              every kind in kinds { seen.has(kind) }
            }
            and every later in r + 1..reviews.size {
              reviews[later].position != w or reviews[later].reviewer_id != reviews[r].reviewer_id
            }
        }
      }
  }
}

// ## Harms

// The harm that the owner names: a unit passes for settled, though it has dismissed a kind of
// equipment that no endorser of those words ever saw.
pub proof fn no_kind_goes_unseen(
  responses: Responses,
  unit_id: Text,
  kinds: List<Text>,
  kind: Text,
) {
  require responses.answer_of(unit_id)?.stance == :dismissed and kinds.has(kind)
  require every review in responses.reviews {
    if review.verdict is :endorsed and responses.current(unit_id) == review.position {
      review.kinds is some(seen) and not seen.has(kind)
    }
  }

  claim not responses.standing(unit_id, kinds).is_settled
}

// The harm: a unit passes for settled on its own word that it changed something, though no officer
// accepted those words with that kind of equipment in view.
pub proof fn no_change_goes_unchecked(
  responses: Responses,
  unit_id: Text,
  kinds: List<Text>,
  position: Size,
) {
  require responses.is_current(unit_id, position)
  require responses.wordings[position].answer.stance is :changed
  require not responses.wordings[position].predates_checks
  require every it in responses.checks {
    if it.position == position and it.finding is :accepted {
      any kind in kinds { not it.kinds.has(kind) }
    }
  }

  claim not responses.standing(unit_id, kinds).is_settled
}
