// The conditions behind `State.rules` and `State.invariants`, under the same headings. Each
// compares the saved data before a change and after it. They check the mutations, so where one
// seems to repeat a mutation's code, it has to stay apart from it.
import server/private_rows
import ../share/spelling { says_something }
import ./records { Lesson, Report, Signature, Unit, UnitEdit }
import ./responses { Answer, Check, Origin, Responses, Review, Stance, Wording }
import ./state { State }

// ## What a change adds to a lesson's record

// `had` is how many items there were before the change, or none if there was no record.
fn all_added<T>(had: Size?, items: [T], holds: fn(T) -> Bool) -> Bool {
  every i in (had else 0)..items.size { holds(items[i]) }
}

// In these three, `holds` is given the lesson's number, its record after the change, and a new
// item.
fn all_new_wordings(
  before: State,
  after: State,
  holds: fn(Int, Responses, Wording) -> Bool,
) -> Bool {
  after.responses.all_changes(before.responses, (number, was, new_row) => {
    now = new_row else return true
    all_added(was?.wordings.size, now.wordings, it => holds(number, now, it))
  })
}

fn all_new_reviews(before: State, after: State, holds: fn(Int, Responses, Review) -> Bool) -> Bool {
  after.responses.all_changes(before.responses, (number, was, new_row) => {
    now = new_row else return true
    all_added(was?.reviews.size, now.reviews, it => holds(number, now, it))
  })
}

fn all_new_checks(before: State, after: State, holds: fn(Int, Responses, Check) -> Bool) -> Bool {
  after.responses.all_changes(before.responses, (number, was, new_row) => {
    now = new_row else return true
    all_added(was?.checks.size, now.checks, it => holds(number, now, it))
  })
}

// A wording that can be given a verdict or a check, with its unit and its lesson's tags.
data OpenReply { stance: Stance, unit: Unit, tags: List<Text> }

// Returns none unless that's the current wording of a unit in service, and hasn't been sent back.
// This asks about the data as it was before the change, so no wording is saved already judged.
fn open_reply(before: State, number: Int, position: Size) -> OpenReply? {
  lesson = try before.lessons.get(number)
  record = try before.responses.get(number)
  wording = try record.wordings.get(position)
  unit = try before.units.get(wording.unit_id)
  if record.current(wording.unit_id) != position { return none }
  if record.is_sent_back(position) or unit.is_retired { return none }
  OpenReply { stance: wording.answer.stance, unit, tags: lesson.tags }
}

// ## The plant

pub fn is_plant_unchanged(before: State, after: State) -> Bool {
  after.equipment.all_changes(before.equipment, (_, _, _) => false)
    and after.units.all_changes(before.units, (_, _, _) => false)
    and after.posts.all_changes(before.posts, (_, _, _) => false)
}

// ## Lessons

pub fn withdrawn_lessons_stay_fixed(before: State, after: State) -> Bool {
  after.lessons.all_old_rows(before.lessons, lesson => lesson.withdrawal is none)
}

// Whatever was saved under an unused number would later pass for an answer to the lesson that got
// it.
pub fn only_active_lessons_take_more(before: State, after: State) -> Bool {
  after.responses.all_changes(before.responses, (number, _, _) => is_active(before, number))
    and after.comments.all_changes(before.comments, (key, _, _) => is_active(before, key.0))
    and after.readings.all_changes(before.readings, (key, _, _) => is_active(before, key.0))
}

fn is_active(db: State, number: Int) -> Bool {
  db.lessons.get(number) is some(lesson) and lesson.withdrawal is none
}

pub fn answered_lessons_stay_fixed(before: State, after: State) -> Bool {
  after.lessons.all_changes(before.lessons, (number, old_lesson, new_lesson) => {
    (some(was), some(now)) = (old_lesson, new_lesson) else return true
    not before.responses.has(number)
      or (now.report == was.report and was.tags.all(tag => now.tags.has(tag)))
  })
}

// ## Replies

pub fn responses_only_grow(before: State, after: State) -> Bool {
  after.responses.all_changes(before.responses, (_, old_row, new_row) => {
    was = old_row else return true
    now = new_row else return false
    begins_with(now.wordings, was.wordings)
      and begins_with(now.reviews, was.reviews)
      and begins_with(now.checks, was.checks)
  })
}

fn begins_with<T: Equal>(items: [T], start: [T]) -> Bool {
  start.size <= items.size and items[..start.size] == start
}

pub fn new_wordings_are_by_supervisor(before: State, after: State, user_id: Str) -> Bool {
  all_new_wordings(before, after, (_, _, wording) => {
    wording.author_id == user_id and before.supervised_unit(user_id) == wording.unit_id
  })
}

pub fn no_new_wording_passes_for_old(before: State, after: State) -> Bool {
  all_new_wordings(before, after, (_, _, wording) => not wording.predates_checks)
}

// Otherwise someone could be credited with words that they never wrote.
pub fn new_adoptions_are_true(before: State, after: State) -> Bool {
  all_new_wordings(before, after, (number, _, wording) => {
    wording.origin is none or is_true_copy(before, number, wording)
  })
}

pub fn is_true_copy(before: State, number: Int, adopted: Wording) -> Bool {
  record = before.responses_to(number)
  any position in 0..record.wordings.size { is_copy_of(before, record, position, adopted) }
}

pub fn is_copy_of(before: State, record: Responses, position: Size, adopted: Wording) -> Bool {
  original = record.wordings.get(position) else return false
  original.answer == adopted.answer
    and original.unit_id != adopted.unit_id
    and record.current(original.unit_id) == position
    and before.units.get(original.unit_id)?.is_retired == false
    and not record.is_sent_back(position)
    and adopted.origin is some(origin)
    and if original.origin is some(first) {
      origin == first
    } else {
      credits(record, position, origin)
    }
}

// It names that wording's author and unit, and leaves out nobody who had a hand in it.
fn credits(record: Responses, position: Size, origin: Origin) -> Bool {
  original = record.wordings.get(position) else return false
  origin.writer_id == original.author_id
    and origin.unit_id == original.unit_id
    and every i in 0..=position {
      record.wordings[i].unit_id != original.unit_id or lists_hands(origin, record.wordings[i])
    }
}

fn lists_hands(origin: Origin, wording: Wording) -> Bool {
  if not origin.hand_ids.has(wording.author_id) { return false }
  earlier = wording.origin else return true
  earlier.hand_ids.all(id => origin.hand_ids.has(id))
}

// ## Verdicts

pub fn new_reviews_are_by_peer(before: State, after: State, user_id: Str) -> Bool {
  all_new_reviews(before, after, (_, record, review) => {
    review.reviewer_id == user_id and is_by_peer(before, record, review)
  })
}

fn is_by_peer(db: State, record: Responses, review: Review) -> Bool {
  wording = record.wordings.get(review.position) else return false
  own_unit = db.supervised_unit(review.reviewer_id) else return false
  review.from_unit == own_unit
    and own_unit != wording.unit_id
    and not record.had_hand_in(review.reviewer_id, review.position)
}

pub fn new_reviews_are_called_for(before: State, after: State) -> Bool {
  all_new_reviews(before, after, (number, _, review) => {
    reply = open_reply(before, number, review.position) else return false
    reply.stance is :dismissed and reply.unit.has_any(reply.tags)
  })
}

// Otherwise an endorsement could cover kinds that the unit only gets later, or pass for one from an
// earlier release, which covers everything.
pub fn new_reviews_name_their_equipment(before: State, after: State) -> Bool {
  all_new_reviews(before, after, (number, _, review) => {
    reply = open_reply(before, number, review.position) else return false
    review.kinds == reply.unit.tagged_kinds(reply.tags)
  })
}

// ## Checks and deadlines

pub fn new_checks_are_by_officer(
  before: State,
  after: State,
  is_officer: Bool,
  signature: Signature,
) -> Bool {
  all_new_checks(before, after, (_, _, added) => is_officer and added.signature == signature)
}

pub fn new_checks_are_of_current_replies(before: State, after: State) -> Bool {
  all_new_checks(before, after, (number, _, added) => {
    reply = open_reply(before, number, added.position) else return false
    added.kinds == reply.unit.tagged_kinds(reply.tags)
  })
}

pub fn new_acceptances_are_independent(before: State, after: State) -> Bool {
  all_new_checks(before, after, (_, record, added) => {
    added.finding is :sent_back or is_independent(record, added)
  })
}

fn is_independent(record: Responses, acceptance: Check) -> Bool {
  wording = record.wordings.get(acceptance.position) else return false
  wording.answer.stance is not :dismissed
    and not record.had_hand_in(acceptance.signature.officer_id, acceptance.position)
}

// A deadline is an agreed target, or else the lesson's due date. Other rules already keep both from
// anyone but an officer, but this one would notice if a rewording ever came to move a target.
pub fn deadlines_stay(before: State, after: State) -> Bool {
  after.lessons.all_changes(before.lessons, (_, was, now) => was?.due == now?.due)
    and after.responses.all_changes(before.responses, (number, _, _) => {
      (was, now) = (before.responses_to(number), after.responses_to(number))
      before.units.all().keys().all(id => now.agreed_target(id) == was.agreed_target(id))
    })
}

// ## Comments and readings

pub fn new_comments_are_on_own_wording(before: State, after: State) -> Bool {
  after.comments.all_changes(before.comments, (key, _, new_row) => {
    stored = new_row else return true
    comment = stored.read(private_rows.read_as(stored.owner)) else return false
    before.responses_to(key.0).wordings.get(comment.position)?.unit_id == stored.owner
  })
}

pub fn new_readings_are_by_crew(before: State, after: State) -> Bool {
  after.readings.all_changes(before.readings, ((number, user_id), _, new_row) => {
    position = new_row else return true
    post = before.active_post(user_id) else return false
    not post.is_supervisor and before.responses_to(number).current(post.unit_id) == position
  })
}

// ## Whatever people write

pub fn new_comments_are_by(before: State, after: State, user_id: Str) -> Bool {
  after.comments.all_changes(before.comments, (_, _, new_row) => {
    stored = new_row else return true
    stored.read(private_rows.read_as(stored.owner))?.author_id == user_id
  })
}

// This isn't a `where` on the saved types, since what was saved before it has to stay on record.
pub fn new_texts_say_something(before: State, after: State) -> Bool {
  State {
    names,
    equipment,
    units,
    lessons,
    responses,
    comments,
    posts: _,
    readings: _,
    unit_edits: _,
  } = after

  names.all_new_values(before.names, it => it, name => says_something(name))
    and equipment.all_new_values(before.equipment, it => it, name => says_something(name))
    and units.all_new_values(before.units, it => it.name, name => says_something(name))
    and units.all_new_values(before.units, it => it.code, code => says_something(code))
    and lessons.all_new_values(before.lessons, it => it.report, report => is_filled_in(report))
    and lessons.all_new_values(
      before.lessons,
      it => it.withdrawal,
      withdrawal => {
        reason = withdrawal else return true
        says_something(reason)
      },
    )
    and responses.all_changes(before.responses, (_, was, now) => adds_no_blank(was, now))
    and comments.all_changes(before.comments, (_, _, new_row) => {
      stored = new_row else return true
      stored.read(private_rows.read_as(stored.owner)) is some(it) and says_something(it.text)
    })
}

// This is one walk, since no proof is found if the rule calls `all_new_wordings` and the other two.
fn adds_no_blank(was: read Responses?, new_row: read Responses?) -> Bool {
  now = new_row else return true
  all_added(was?.wordings.size, now.wordings, it => is_answer_filled_in(it.answer))
    and all_added(
      was?.reviews.size,
      now.reviews,
      it => it.verdict is :endorsed or says_something(it.note),
    )
    and all_added(
      was?.checks.size,
      now.checks,
      it => it.finding is not :sent_back or says_something(it.note),
    )
}

fn is_filled_in(report: Report) -> Bool {
  says_something(report.title) and says_something(report.story) and says_something(report.advice)
}

fn is_answer_filled_in(answer: Answer) -> Bool {
  :planned(plan) = answer.stance else return says_something(answer.text)
  says_something(answer.text)
    and says_something(plan.meanwhile)
    and says_something(plan.responsible)
}

// ## The lines that say what an officer did

// Each correction or withdrawal adds the signature of whoever made it, and nothing else adds,
// alters or erases one.
pub fn lesson_changes_are_signed(before: State, after: State, signature: Signature) -> Bool {
  after.lessons.all_changes(before.lessons, (_, old_lesson, new_lesson) => {
    now = new_lesson else return true
    was = old_lesson else return now.corrections.is_empty() and now.withdrawn_by is none
    corrections = if says_the_same(was, now) {
      was.corrections
    } else {
      was.corrections + [signature]
    }

    withdrawn_by = if now.withdrawal == was.withdrawal { was.withdrawn_by } else { some(signature) }
    now.corrections == corrections and now.withdrawn_by == withdrawn_by
  })
}

fn says_the_same(was: Lesson, now: Lesson) -> Bool {
  now.report == was.report
    and now.due == was.due
    and was.tags.all(tag => now.tags.has(tag))
    and now.tags.all(tag => was.tags.has(tag))
}

// A reply's list of edits only ever gains the one that this change made to its unit.
pub fn unit_edits_are_true(before: State, after: State, signature: Signature) -> Bool {
  after.unit_edits.all_changes(before.unit_edits, ((number, unit_id), _, _) => {
    has_what_is_due(before, after, number, unit_id, signature)
  })
}

// And no reply is left without it.
pub fn unit_edits_are_recorded(before: State, after: State, signature: Signature) -> Bool {
  after.units.all_changes(before.units, (unit_id, _, _) => {
    before.lessons.all()
      .keys()
      .all(number => has_what_is_due(before, after, number, unit_id, signature))
  })
}

fn has_what_is_due(
  before: State,
  after: State,
  number: Int,
  unit_id: Text,
  signature: Signature,
) -> Bool {
  (was, now) = (before.edits_of(number, unit_id), after.edits_of(number, unit_id))
  due = edit_due(before, after, number, unit_id, signature) else return now == was
  now == was + [due]
}

fn edit_due(
  before: State,
  after: State,
  number: Int,
  unit_id: Text,
  signature: Signature,
) -> UnitEdit? {
  lesson = try before.lessons.get(number)
  if lesson.withdrawal is not none or before.responses_to(number).current(unit_id) is none {
    return none
  }

  records.unit_edit(
    try before.units.get(unit_id),
    try after.units.get(unit_id),
    lesson.tags,
    signature,
  )
}

// ## Invariants

// A new release starts with an empty `before`, so these two then test every lesson.
pub fn makes_no_swap(before: State, after: State) -> Bool {
  after.responses.all_changes(before.responses, (_, old_row, new_row) => {
    now = new_row else return true
    now.has_no_swap() or (old_row is some(was) and not was.has_no_swap())
  })
}

pub fn makes_no_unit_swap(before: State, after: State) -> Bool {
  after.responses.all_changes(before.responses, (_, old_row, new_row) => {
    now = new_row else return true
    now.has_no_unit_swap() or (old_row is some(was) and not was.has_no_unit_swap())
  })
}
