// All that has been said about the replies to one lesson, and the rules for endorsing and checking
// them. Nothing here is ever edited or removed. Rewording a reply adds a wording, and changing
// one's mind adds a review or a check.
import time
import ../share/spelling { says_something }
import ../share/standing { Standing }
import ./records { Remark, Signature, UserName }

must not panic

// `meanwhile` says what keeps people safe until the work is done. `responsible` is free text, since
// that person needn't have an account.
pub data Plan { meanwhile: Remark, responsible: UserName, target: time.Date }

// A unit has changed something, dismissed the lesson as one that can't happen there, or planned a
// change.
pub type Stance = changed | dismissed | planned(Plan)

pub type Explanation = Text
  where not it.is_blank() and it.char_count() <= 3_000, "Explain it, in up to 3,000 characters."

pub data Answer { stance: Stance, text: Explanation }

pub fn Answer.plan(self) -> Plan? {
  if @stance is :planned(plan) { plan } else { none }
}

fn Answer.is_filled_in(self) -> Bool {
  :planned(plan) = @stance else return says_something(@text)
  says_something(@text) and says_something(plan.meanwhile) and says_something(plan.responsible)
}

// Who first wrote the words of an adopted wording, and for which unit. `hand_ids` has everyone who
// had a hand in that first wording, including its writer.
pub data Origin { writer_id: Text, unit_id: Text, hand_ids: List<Text> }
  where hand_ids.has(writer_id)

// One version of a unit's reply. The unit's last wording is its current one. If it has an `origin`,
// its author is the supervisor who adopted it.
pub data Wording {
  unit_id: Text,
  author_id: Text,
  answer: Answer,
  written_at: Moment,

  // Only an earlier release saved one that does. If it's a change, it needs no acceptance.
  predates_checks: Bool = true,
  origin: Origin? = none,
}

pub type Verdict = endorsed | challenged
pub type Note = Text where it.char_count() <= 1_000, "Keep it to 1,000 characters."

// A peer's verdict on the wording that is at `position` among the lesson's wordings.
pub data Review {
  position: Size,
  reviewer_id: Text,
  verdict: Verdict,
  note: Note,
  reviewed_at: Moment,

  // When they pressed, they supervised `from_unit`, and the unit under review had these tagged
  // `kinds` of equipment. Earlier releases saved neither.
  from_unit: Text? = none,
  kinds: List<Text>? = none,
}

// Returns those of the kinds that its author didn't see. One from an earlier release covers all.
pub fn Review.leaves_out(self, kinds: [Text]) -> List<Text> {
  seen = @kinds else return []
  kinds.filter(kind => not seen.has(kind))
}

// An endorsement counts only while it covers all of the unit's tagged kinds.
fn Review.counts_as(self, verdict: Verdict, kinds: [Text]) -> Bool {
  @verdict == verdict and (verdict is :challenged or @leaves_out(kinds).is_empty())
}

pub type Finding = accepted | sent_back

// A safety officer's finding on the wording that is at `position`. The unit then had these tagged
// `kinds` of equipment.
pub data Check {
  position: Size,
  finding: Finding,
  note: Note,
  kinds: List<Text>,
  signature: Signature,
}

// Returns those of the kinds that its officer didn't see.
pub fn Check.leaves_out(self, kinds: [Text]) -> List<Text> {
  kinds.filter(kind => not @kinds.has(kind))
}

// Each list is oldest first.
pub data Responses {
  wordings: List<Wording> = [],
  reviews: List<Review> = [],
  checks: List<Check> = [],
}
  where reviews.all(review => review.position < wordings.size)
    and checks.all(it => it.position < wordings.size)

// ## Who has endorsed whom

// A wording belongs to its author, and to whoever wrote an earlier one for the same unit. If any of
// those was adopted, it also belongs to whoever had a hand in the original.
pub fn Responses.had_hand_in(self, person_id: Str, position: Size) -> Bool {
  // The rules and the code both call this, so only this claim would notice a mistake in it.
  claim result
    == (position < @wordings.size and any i in 0..=position {
      @wordings[i].unit_id == @wordings[position].unit_id
        and (@wordings[i].author_id == person_id
          or (@wordings[i].origin is some(origin) and origin.hand_ids.has(person_id)))
    })

  wording = @wordings.get(position) else return false
  @wordings[..position + 1].any(it => it.unit_id == wording.unit_id and it.is_by(person_id))
}

fn Wording.is_by(self, person_id: Str) -> Bool {
  @author_id == person_id or (@origin is some(origin) and origin.hand_ids.has(person_id))
}

// No two people have ever endorsed each other, counting endorsements that have lapsed or been taken
// back. A review is also paired with itself, so nobody has endorsed themselves either.
pub fn Responses.has_no_swap(self) -> Bool {
  @reviews.all(first => not @reviews.any(second => @is_swap(first, second)))
}

fn Responses.is_swap(self, first: Review, second: Review) -> Bool {
  first.verdict is :endorsed
    and second.verdict is :endorsed
    and @had_hand_in(first.reviewer_id, second.position)
    and @had_hand_in(second.reviewer_id, first.position)
}

// No two units have ever endorsed each other, whoever pressed for them and wherever they work now.
pub fn Responses.has_no_unit_swap(self) -> Bool {
  @reviews.all(first => not @reviews.any(second => @is_unit_swap(first, second)))
}

fn Responses.is_unit_swap(self, first: Review, second: Review) -> Bool {
  (some(one), some(other)) = (first.from_unit, second.from_unit) else return false
  one != other and @endorses(first, other) and @endorses(second, one)
}

fn Responses.endorses(self, review: Review, unit_id: Str) -> Bool {
  review.verdict is :endorsed and @wordings.get(review.position)?.unit_id == unit_id
}

// ## How a unit stands

// Returns the position of the unit's current wording.
pub fn Responses.current(self, unit_id: Str) -> Size? {
  // The rules and the code both call this.
  claim every position: Int { (result == position) == @is_current(unit_id, position) }

  // The page imports this file, and a release of that proves its guards only from short claims.
  claim if result is some(position) { position < @wordings.size }

  @wordings.find_last_where(wording => wording.unit_id == unit_id)
}

pub spec fn Responses.is_current(self, unit_id: Str, position: Int) -> Bool {
  0 <= position < @wordings.size
    and @wordings[position].unit_id == unit_id
    and every later in position + 1..@wordings.size { @wordings[later].unit_id != unit_id }
}

pub fn Responses.answer_of(self, unit_id: Str) -> Answer? {
  claim result
    == if @current(unit_id) is some(position) { some(@wordings[position].answer) } else { none }

  @wordings[try @current(unit_id)].answer
}

// A review stands until its reviewer gives another verdict on the same wording.
pub fn Responses.next_verdict(self, index: Size) -> Verdict? {
  review = try @reviews.get(index)
  @reviews[index + 1..].first_where(
    later => later.is_by(review.reviewer_id, review.position)
  )?.verdict
}

pub fn Responses.latest_review(self, reviewer_id: Str, position: Size) -> Review? {
  @reviews.last_where(review => review.is_by(reviewer_id, position))
}

fn Review.is_by(self, reviewer_id: Str, position: Size) -> Bool {
  @position == position and @reviewer_id == reviewer_id
}

fn Responses.has_verdict(self, position: Size, verdict: Verdict, kinds: [Text]) -> Bool {
  any i in 0..@reviews.size {
    @reviews[i].position == position
      and @reviews[i].counts_as(verdict, kinds)
      and @next_verdict(i) is none
  }
}

pub fn Responses.is_sent_back(self, position: Size) -> Bool {
  // The rules and the code both call this.
  claim result == any it in @checks { it.position == position and it.finding is :sent_back }

  @checks.any(it => it.position == position and it.finding is :sent_back)
}

// An acceptance counts only while it covers all of the unit's tagged kinds by itself.
fn Responses.is_accepted(self, position: Size, kinds: [Text]) -> Bool {
  @checks.any(
    it => it.position == position and it.finding is :accepted and it.leaves_out(kinds).is_empty()
  )
}

// `kinds` is the tagged equipment that the unit has now.
pub fn Responses.standing(self, unit_id: Str, kinds: [Text]) -> Standing {
  claim result.is_settled == is_answered(self, unit_id, kinds)

  position = @current(unit_id) else return :unanswered
  if @is_sent_back(position) { return :sent_back }
  if @wordings[position].answer.stance is :changed {
    if @wordings[position].predates_checks { return :changed }
    return if @is_accepted(position, kinds) { :verified } else { :to_be_checked }
  }

  if @wordings[position].answer.stance is :planned(_) {
    return if @is_accepted(position, kinds) { :plan_agreed } else { :to_be_checked }
  }

  if kinds.is_empty() { return :not_equipped }
  if @has_verdict(position, :endorsed, kinds) { return :endorsed }
  if @has_verdict(position, :challenged, kinds) { :challenged } else { :awaiting }
}

// The owner's rule for one unit, which shares no helper with the code above.
pub spec fn is_answered(responses: Responses, unit_id: Str, kinds: [Text]) -> Bool {
  Responses { wordings, reviews, checks } = responses
  any w in 0..wordings.size {
    wordings[w].unit_id == unit_id
      and every later in w + 1..wordings.size { wordings[later].unit_id != unit_id }
      and every it in checks { it.position != w or it.finding is not :sent_back }
      and wordings[w].answer.stance is not :planned(_)
      and if wordings[w].answer.stance is :changed and not wordings[w].predates_checks {
        any it in checks {
          it.position == w
            and it.finding is :accepted
            and every kind in kinds { it.kinds.has(kind) }
        }
      }
      and if wordings[w].answer.stance is :dismissed and not kinds.is_empty() {
        any r in 0..reviews.size {
          reviews[r].position == w
            and reviews[r].verdict is :endorsed
            and if reviews[r].kinds is some(seen) {
              every kind in kinds { seen.has(kind) }
            }
            and every later in r + 1..reviews.size {
              reviews[later].position != w or reviews[later].reviewer_id != reviews[r].reviewer_id
            }
        }
      }
  }
}

// ## Deadlines

// Returns the target of the unit's latest accepted plan that hasn't been sent back. It doesn't
// matter whether that's still its wording, or what equipment the acceptance covers.
pub fn Responses.agreed_target(self, unit_id: Str) -> time.Date? {
  // The rules and the code both call this.
  claim is_agreed_target(self, unit_id, result)

  for position, wording in reverse @wordings {
    if wording.unit_id == unit_id
        and wording.answer.stance is :planned(plan)
        and @is_accepted(position, [])
        and not @is_sent_back(position) {
      return plan.target
    }
  }

  none
}

// The owner's rule, which shares no helper with the code above.
pub spec fn is_agreed_target(responses: Responses, unit_id: Str, target: time.Date?) -> Bool {
  count = responses.wordings.size
  if target is none {
    return every w in 0..count { not is_agreed_plan(responses, unit_id, w) }
  }

  any w in 0..count {
    is_agreed_plan(responses, unit_id, w)
      and responses.wordings[w].answer.stance is :planned(plan)
      and target == plan.target
      and every later in w + 1..count { not is_agreed_plan(responses, unit_id, later) }
  }
}

spec fn is_agreed_plan(responses: Responses, unit_id: Str, position: Int) -> Bool {
  responses.wordings.get(position) is some(wording)
    and wording.unit_id == unit_id
    and wording.answer.stance is :planned(_)
    and any it in responses.checks { it.position == position and it.finding is :accepted }
    and every it in responses.checks { it.position != position or it.finding is not :sent_back }
}

// ## Adopting

// Returns the credit that goes with the words at `position`, which stays with their first writer.
pub fn Responses.origin_of(self, position: Size) -> Origin {
  require position < @wordings.size

  claim if @wordings[position].origin is some(first) {
    result == first
  } else {
    result.writer_id == @wordings[position].author_id
      and result.unit_id == @wordings[position].unit_id
      and every id: Text { result.hand_ids.has(id) == @had_hand_in(id, position) }
  }

  Wording { author_id, unit_id, origin, .. } = @wordings[position]
  origin else Origin { writer_id: author_id, unit_id, hand_ids: @hands_in(position) }
}

// Each is listed once, however often the words have gone back and forth between units.
fn Responses.hands_in(self, position: Size) -> List<Text> {
  require position < @wordings.size
  claim every id: Text { result.has(id) == @had_hand_in(id, position) }
  claim result.has(@wordings[position].author_id)  // A release needs this short claim too.

  var hand_ids: List<Text> = [@wordings[position].author_id]
  for wording in @wordings[..position + 1] {
    if wording.unit_id != @wordings[position].unit_id { continue }
    for id in (wording.origin?.hand_ids else []) + [wording.author_id] {
      if not hand_ids.has(id) { hand_ids.push(id) }
    }
  }

  hand_ids
}

// ## Adding to the record

pub fn Responses.add_wording(edit self, wording: Wording) {
  claim @wordings == old @wordings + [wording]
    and @reviews == old @reviews
    and @checks == old @checks
  claim if (old self).has_no_swap() { @has_no_swap() }
  claim if (old self).has_no_unit_swap() { @has_no_unit_swap() }
  claim every id: Text { @agreed_target(id) == (old self).agreed_target(id) }

  // No new wording can ride on an endorsement of an earlier one, even if it's the same text.
  claim if wording.answer.stance is :dismissed {
    every kinds: List<Text> {
      kinds.is_empty() or not is_answered(self, wording.unit_id, kinds)
    }
  }

  // Nor on an acceptance.
  claim if wording.answer.stance is not :dismissed and not wording.predates_checks {
    every kinds: List<Text> { not is_answered(self, wording.unit_id, kinds) }
  }

  @wordings.push(wording)
}

pub table Objection | message: Str {
  reworded          | "That reply has been reworded since you read it. Read it again first."
  sent_back         | "That reply has been sent back, so its unit has to reword it first."
  not_a_dismissal   | "That reply reports a change, so it needs no endorsement."
  is_a_plan         | "That reply is a plan, so it needs no endorsement."
  own_wording       | "You helped to write that reply, so another supervisor has to review it."
  swap              | "A supervisor who wrote this dismissal has endorsed yours for the same lesson, so you can't endorse theirs."
  unit_swap         | "That unit has endorsed your unit's dismissal of the same lesson, so nobody in your unit can endorse theirs."
  repeated          | "You've already given that verdict on this wording."
  is_a_dismissal    | "A dismissal can't be accepted. It can only be sent back."
  predates_checks   | "That change was reported before there were checks, so it needs no acceptance."
  already_accepted  | "That wording has already been accepted."
  own_reply         | "You helped to write that reply, so another safety officer has to accept it."
  target_passed     | "That plan's target has passed, so it can't be adopted."
  looks_empty       | "That reply looks empty, so it can't be adopted."
}

// A supervisor, the unit that they're from, and the wording and the tagged equipment that they
// would give a verdict on.
pub data Occasion { reviewer_id: Text, from_unit: Text, position: Size, kinds: List<Text> }

// Returns why this supervisor may not give that verdict, or none if they may.
pub fn Responses.objection(self, occasion: Occasion, verdict: Verdict) -> Objection? {
  Occasion { reviewer_id, from_unit, position, kinds } = occasion
  wording = @wordings.get(position) else return :reworded
  if @current(wording.unit_id) != position { return :reworded }
  if @is_sent_back(position) { return :sent_back }
  if wording.answer.stance is :changed { return :not_a_dismissal }
  if wording.answer.stance is :planned(_) { return :is_a_plan }
  if @had_hand_in(reviewer_id, position) { return :own_wording }
  if verdict is :endorsed and @would_swap(reviewer_id, position) { return :swap }
  if @latest_review(reviewer_id, position) is some(latest) and latest.counts_as(verdict, kinds) {
    return :repeated
  }

  is_return = @reviews.any(it => it.from_unit == wording.unit_id and @endorses(it, from_unit))
  if verdict is :endorsed and is_return { :unit_swap } else { none }
}

fn Responses.would_swap(self, endorser_id: Str, position: Size) -> Bool {
  @reviews.any(review => {
    review.verdict is :endorsed
      and @had_hand_in(endorser_id, review.position)
      and @had_hand_in(review.reviewer_id, position)
  })
}

fn Occasion.review(self, verdict: Verdict, note: Note, reviewed_at: Moment) -> Review {
  Occasion { reviewer_id, from_unit, position, kinds } = self
  Review { position, reviewer_id, verdict, note, reviewed_at, from_unit, kinds }
}

pub fn Responses.add_review(
  edit self,
  occasion: Occasion,
  verdict: Verdict,
  note: Note,
  now: Moment,
) {
  spec review = occasion.review(verdict, note, now)
  claim if succeeds {
    @reviews == old @reviews + [review] and @wordings == old @wordings and @checks == old @checks
  }

  claim if (old self).has_no_swap() { @has_no_swap() }
  claim if (old self).has_no_unit_swap() { @has_no_unit_swap() }

  // The rules aren't kept by refusing everything. An endorsement of another unit's current
  // dismissal is only refused if that was sent back, or if it says nothing new, or would make a
  // swap of people or of units.
  claim if fails and review.verdict is :endorsed and (old self).is_open_to(occasion) {
    (old self).had_hand_in(review.reviewer_id, review.position) or any earlier in old @reviews {
      (old self).is_swap(earlier, review) or (old self).is_unit_swap(earlier, review)
    }
  }

  if @objection(occasion, verdict) is some(objection) { fail objection }

  @reviews.push(occasion.review(verdict, note, now))
}

spec fn Responses.is_open_to(self, occasion: Occasion) -> Bool {
  Occasion { reviewer_id, from_unit, position, kinds } = occasion
  @wordings.get(position) is some(wording)
    and wording.answer.stance is :dismissed
    and from_unit != wording.unit_id
    and @current(wording.unit_id) == position
    and not @is_sent_back(position)
    and @has_yet_to_review(reviewer_id, position, kinds)
}

// Any verdict that they've given on this wording left out one of these kinds.
pub spec fn Responses.has_yet_to_review(
  self,
  reviewer_id: Str,
  position: Size,
  kinds: [Text],
) -> Bool {
  every review in @reviews {
    if review.position == position and review.reviewer_id == reviewer_id {
      review.kinds is some(seen) and any kind in kinds { not seen.has(kind) }
    }
  }
}

// Returns why this officer may not give that finding, or none if they may.
pub fn Responses.objection_to_check(
  self,
  officer_id: Str,
  position: Size,
  kinds: [Text],
  finding: Finding,
) -> Objection? {
  wording = @wordings.get(position) else return :reworded
  if @current(wording.unit_id) != position { return :reworded }
  if @is_sent_back(position) { return :sent_back }
  if finding is :sent_back { return none }
  if wording.answer.stance is :dismissed { return :is_a_dismissal }
  if wording.answer.stance is :changed and wording.predates_checks { return :predates_checks }
  if @is_accepted(position, kinds) { return :already_accepted }
  if @had_hand_in(officer_id, position) { :own_reply } else { none }
}

pub fn Responses.add_check(edit self, added: Check) {
  claim @wordings == old @wordings and @reviews == old @reviews
  claim if succeeds { @checks == old @checks + [added] }
  claim if (old self).has_no_swap() { @has_no_swap() }
  claim if (old self).has_no_unit_swap() { @has_no_unit_swap() }

  Check { signature, position, kinds, finding, .. } = added
  if @objection_to_check(signature.officer_id, position, kinds, finding) is some(objection) {
    fail objection
  }

  @checks.push(added)
}

// Returns why no unit may adopt the words at `position`, or none if one may.
pub fn Responses.objection_to_adopting(self, position: Size, today: time.Date) -> Objection? {
  wording = @wordings.get(position) else return :reworded
  if @is_sent_back(position) { return :sent_back }
  if wording.answer.plan() is some(plan) and plan.target < today { return :target_passed }

  // An earlier release could save such a wording, but no new one may look empty.
  if wording.answer.is_filled_in() { none } else { :looks_empty }
}

// ## Harms

// The harm that the brief names, without `had_hand_in`: Faisal endorses words that Noura wrote, and
// Noura endorses words that Faisal wrote.
pub proof fn authors_never_swap(responses: Responses, first: Review, second: Review) {
  require responses.has_no_swap()
  require responses.reviews.has(first) and first.verdict is :endorsed
  require responses.reviews.has(second) and second.verdict is :endorsed
  claim responses.wordings[first.position].author_id != second.reviewer_id
    or responses.wordings[second.position].author_id != first.reviewer_id
}

// The same harm between units, without the helpers: someone in Inlet endorses Sweetening's words,
// and someone in Sweetening endorses Inlet's.
pub proof fn units_never_swap(responses: Responses, first: Review, second: Review) {
  require responses.has_no_unit_swap()
  require responses.reviews.has(first) and first.verdict is :endorsed
  require responses.reviews.has(second) and second.verdict is :endorsed
  require responses.wordings[first.position].unit_id != responses.wordings[second.position].unit_id
  claim second.from_unit != responses.wordings[first.position].unit_id
    or first.from_unit != responses.wordings[second.position].unit_id
}

// The harm that the owner names: a unit passes for settled, though it has dismissed a kind of
// equipment that no endorser of those words ever saw.
pub proof fn no_kind_goes_unseen(
  responses: Responses,
  unit_id: Text,
  kinds: List<Text>,
  kind: Text,
) {
  require responses.answer_of(unit_id)?.stance == :dismissed and kinds.has(kind)
  require every review in responses.reviews {
    if review.verdict is :endorsed and responses.current(unit_id) == review.position {
      review.kinds is some(seen) and not seen.has(kind)
    }
  }

  claim not responses.standing(unit_id, kinds).is_settled
}

// The harm that the ticket names: a unit passes for settled on its own word that it changed
// something, though no officer accepted those words with that kind of equipment in view.
pub proof fn no_change_goes_unchecked(
  responses: Responses,
  unit_id: Text,
  kinds: List<Text>,
  position: Size,
) {
  require responses.is_current(unit_id, position)
  require responses.wordings[position].answer.stance is :changed
  require not responses.wordings[position].predates_checks
  require every it in responses.checks {
    if it.position == position and it.finding is :accepted {
      any kind in kinds { not it.kinds.has(kind) }
    }
  }

  claim not responses.standing(unit_id, kinds).is_settled
}

// A harm that adoption makes possible: someone's words are adopted by another unit, and they then
// pass for a peer or an officer who had no hand in its reply.
pub proof fn no_writer_passes_for_a_stranger(responses: Responses, adopted: Size, later: Size) {
  require adopted <= later < responses.wordings.size
  require responses.wordings[adopted].unit_id == responses.wordings[later].unit_id
  claim if responses.wordings[adopted].origin is some(origin) {
    responses.had_hand_in(origin.writer_id, later)
  }
}
