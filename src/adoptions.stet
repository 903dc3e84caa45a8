// A supervisor's adoption of another unit's reply as their own unit's.
import calls { Seen }
import time
import server/backend { Tx, User }
import ../share/plant_time
import ./access { Viewer }
import ./lessons { LessonDetails }
import ./records { Lesson }
import ./responses { Objection, Responses, Wording }
import ./state { State }

// The supervisor's own unit, and the position of its current wording if it has replied.
pub data OwnReply { unit_id: Text, position: Size? }

// `seen` is the position of the other unit's wording that they read. The words come from the record
// and not from the page, so nobody can be credited with any that they didn't write.
export mutation add(
  user: User,
  edit db: State,
  edit tx: Tx,
  number: Int,
  source_id: Text,
  seen_lesson: Seen<LessonDetails>,
  seen: Seen<Size>,
  seen_own: Seen<OwnReply>,
) {
  _ = access.viewer(db, user)
  lesson = lessons.find_active(db, number)
  var record = db.responses_to(number)
  unit_id = seen_own.value.unit_id
  position = access.wording_to_adopt(db, tx.user_id, lesson, record, unit_id, source_id)
  seen_lesson.check_unchanged(
    lessons.details_of(lesson),
    "The lesson has been edited. Read it again before you adopt a reply.",
  )
  seen.check_unchanged(position, Objection.reworded.message)
  seen_own.check_unchanged(
    OwnReply { unit_id, position: record.current(unit_id) },
    "Your unit's reply has changed since you looked. Read it again first.",
  )
  if record.objection_to_adopting(position, plant_time.date_at(tx.now)) is some(objection) {
    fail calls.invalid(objection.message)
  }

  // A reply that already says this keeps its author, and whatever has been said about it.
  answer = record.wordings[position].answer
  if record.answer_of(unit_id) == answer { return }
  record.add_wording(Wording {
    unit_id,
    author_id: tx.user_id,
    answer,
    written_at: tx.now,
    predates_checks: false,
    origin: record.origin_of(position),
  })

  db.responses.put(number, record)
}

// What one person can do about another unit's reply. `why_not` is for a supervisor who might expect
// to adopt it, but is barred.
pub data AdoptionOptions { may_adopt: Bool = false, why_not: Text? = none }

// This asks the same questions as `add`, so the page offers only what the server would allow.
pub fn options(
  db: State,
  viewer: Viewer,
  lesson: Lesson,
  record: Responses,
  source_id: Str,
  today: time.Date,
) -> AdoptionOptions {
  if lesson.withdrawal is not none { return AdoptionOptions {} }
  unit_id = viewer.unit_id else return AdoptionOptions {}
  position = access.wording_to_adopt(db, viewer.id, lesson, record, unit_id, source_id) catch _ {
    return AdoptionOptions {}
  }

  objection = record.objection_to_adopting(position, today)
  AdoptionOptions {
    may_adopt: objection is none,
    why_not: if objection is some(:target_passed) { objection?.message } else { none },
  }
}
