// The brief's first promise: two supervisors never endorse each other, and nor do two units.
part of responses

// No two people have ever endorsed each other, counting endorsements that have lapsed or been taken
// back. A review is also paired with itself, so nobody has endorsed themselves either.
pub fn Responses.has_no_swap(self) -> Bool {
  @reviews.all(first => not @reviews.any(second => @is_swap(first, second)))
}

fn Responses.is_swap(self, first: Review, second: Review) -> Bool {
  first.verdict is :endorsed
    and second.verdict is :endorsed
    and @had_hand_in(first.reviewer_id, second.position)
    and @had_hand_in(second.reviewer_id, first.position)
}

// No two units have ever endorsed each other, whoever pressed for them and wherever they work now.
pub fn Responses.has_no_unit_swap(self) -> Bool {
  @reviews.all(first => not @reviews.any(second => @is_unit_swap(first, second)))
}

fn Responses.is_unit_swap(self, first: Review, second: Review) -> Bool {
  (some(one), some(other)) = (first.from_unit, second.from_unit) else return false
  one != other and @endorses(first, other) and @endorses(second, one)
}

fn Responses.endorses(self, review: Review, unit_id: Str) -> Bool {
  review.verdict is :endorsed and @wordings.get(review.position)?.unit_id == unit_id
}

// Whether this endorsement would return one that somebody with a hand in that wording has given.
fn Responses.would_swap(self, endorser_id: Str, position: Size) -> Bool {
  @reviews.any(review => {
    review.verdict is :endorsed
      and @had_hand_in(endorser_id, review.position)
      and @had_hand_in(review.reviewer_id, position)
  })
}

// ## Harms

// The harm that the brief names, without `had_hand_in`: Faisal endorses words that Noura wrote, and
// Noura endorses words that Faisal wrote.
pub proof fn authors_never_swap(responses: Responses, first: Review, second: Review) {
  require responses.has_no_swap()
  require responses.reviews.has(first) and first.verdict is :endorsed
  require responses.reviews.has(second) and second.verdict is :endorsed
  claim responses.wordings[first.position].author_id != second.reviewer_id
    or responses.wordings[second.position].author_id != first.reviewer_id
}

// The same harm between units, without the helpers: someone in Inlet endorses Sweetening's words,
// and someone in Sweetening endorses Inlet's.
pub proof fn units_never_swap(responses: Responses, first: Review, second: Review) {
  require responses.has_no_unit_swap()
  require responses.reviews.has(first) and first.verdict is :endorsed
  require responses.reviews.has(second) and second.verdict is :endorsed
  require responses.wordings[first.position].unit_id != responses.wordings[second.position].unit_id
  claim second.from_unit != responses.wordings[first.position].unit_id
    or first.from_unit != responses.wordings[second.position].unit_id
}
