// A supervisor's adoption of another unit's reply as their own unit's.
import calls { Seen }
import time
import server/backend { Tx, User }
import ../share/plant_time
import ../share/spelling { says_something }
import ./access { Viewer }
import ./lessons { LessonDetails }
import ./records { Lesson }
import ./responses { Objection, Responses, Wording }
import ./rules
import ./state { State }

// The supervisor's own unit, and the position of its current wording if it has replied.
pub data OwnReply { unit_id: Text, position: Size? }

// `seen` is the position of the other unit's wording that they read. The words come from the record
// and not from the page, so nobody can be credited with any that they didn't write.
export mutation add(
  user: User,
  edit db: State,
  edit tx: Tx,
  number: Int,
  source_id: Text,
  seen_lesson: Seen<LessonDetails>,
  seen: Seen<Size>,
  seen_own: Seen<OwnReply>,
) {
  spec was = (old db).responses_to(number)
  spec own_id = seen_own.value.unit_id
  spec today = plant_time.date_at((old tx).now)
  spec is_as_seen = lessons.is_active_as(old db, number, seen_lesson.value)
    and was.is_current(source_id, seen.value)
    and was.current(own_id) == seen_own.value.position

  // It's saved just when the screen is up to date and they're free to adopt those words.
  claim if succeeds {
    is_as_seen and is_free_to_adopt(old db, (old tx).user_id, number, own_id, seen.value, today)
  }

  claim if user.id == (old tx).user_id
      and is_as_seen
      and is_free_to_adopt(old db, user.id, number, own_id, seen.value, today) {
    succeeds
  }

  // It adds just the words that were seen, with their credit, or nothing if the reply has them.
  claim identical(db, State { ..old db, responses: db.responses })
  claim db.responses.differs_only_at(old db.responses, number)
  claim db.responses_to(number).reviews == was.reviews
    and db.responses_to(number).checks == was.checks
  claim if succeeds {
    added = Wording {
      unit_id: own_id,
      author_id: tx.user_id,
      answer: was.wordings[seen.value].answer,
      written_at: tx.now,
      predates_checks: false,
      origin: was.origin_of(seen.value),
    }

    db.responses_to(number).wordings
      == if was.answer_of(own_id) == added.answer { was.wordings } else { was.wordings + [added] }
  }

  // The harm: another unit is affected, such as the one that wrote the words.
  claim every id: Text {
    id == own_id or stands_as_before(db.responses_to(number), was, id)
  }

  _ = access.viewer(db, user)
  lesson = lessons.find_active(db, number)
  var record = db.responses_to(number)
  unit_id = seen_own.value.unit_id
  position = access.wording_to_adopt(db, tx.user_id, lesson, record, unit_id, source_id)
  seen_lesson.check_unchanged(
    lessons.details_of(lesson),
    "The lesson has been edited. Read it again before you adopt a reply.",
  )
  seen.check_unchanged(position, Objection.reworded.message)
  seen_own.check_unchanged(
    OwnReply { unit_id, position: record.current(unit_id) },
    "Your unit's reply has changed since you looked. Read it again first.",
  )
  if record.objection_to_adopting(position, plant_time.date_at(tx.now)) is some(objection) {
    fail calls.invalid(objection.message)
  }

  // A reply that already says this keeps its author, and whatever has been said about it.
  answer = record.wordings[position].answer
  if record.answer_of(unit_id) == answer { return }
  adopted = Wording {
    unit_id,
    author_id: tx.user_id,
    answer,
    written_at: tx.now,
    predates_checks: false,
    origin: record.origin_of(position),
  }

  prove rules.is_copy_of(db, record, position, adopted)
  prove rules.is_true_copy(db, number, adopted)
  record.add_wording(adopted)
  db.responses.put(number, record)
}

// They supervise one unit, and the wording is that of another in service. It hasn't been sent back,
// no part of it looks empty, and any target hasn't passed.
spec fn is_free_to_adopt(
  db: State,
  user_id: Str,
  number: Int,
  unit_id: Str,
  position: Size,
  today: time.Date,
) -> Bool {
  db.supervises(user_id, unit_id)
    and db.responses_to(number).wordings.get(position) is some(wording)
    and wording.unit_id != unit_id
    and db.is_in_service(wording.unit_id)
    and not db.responses_to(number).is_sent_back(position)
    and says_something(wording.answer.text)
    and if wording.answer.stance is :planned(plan) {
      says_something(plan.meanwhile) and says_something(plan.responsible) and plan.target >= today
    }
}

spec fn stands_as_before(now: Responses, was: Responses, unit_id: Str) -> Bool {
  now.current(unit_id) == was.current(unit_id)
    and now.answer_of(unit_id) == was.answer_of(unit_id)
    and now.agreed_target(unit_id) == was.agreed_target(unit_id)
    and every kinds: List<Text> { now.standing(unit_id, kinds) == was.standing(unit_id, kinds) }
}

// What one person can do about another unit's reply. `why_not` is for a supervisor who might expect
// to adopt it, but is barred.
pub data AdoptionOptions { may_adopt: Bool = false, why_not: Text? = none }

// This asks the same questions as `add`, so the page offers only what the server would allow.
pub fn options(
  db: State,
  viewer: Viewer,
  lesson: Lesson,
  record: Responses,
  source_id: Str,
  today: time.Date,
) -> AdoptionOptions {
  if lesson.withdrawal is not none { return AdoptionOptions {} }
  unit_id = viewer.unit_id else return AdoptionOptions {}
  position = access.wording_to_adopt(db, viewer.id, lesson, record, unit_id, source_id) catch _ {
    return AdoptionOptions {}
  }

  objection = record.objection_to_adopting(position, today)
  AdoptionOptions {
    may_adopt: objection is none,
    why_not: if objection is some(:target_passed) { objection?.message } else { none },
  }
}
