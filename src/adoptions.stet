// A supervisor's adoption of another unit's reply as their own unit's.
import calls { Seen }
import server/backend { Tx, User }
import ../share/plant_time
import ./access
import ./lessons { LessonDetails }
import ./responses { Objection, Wording }
import ./state { State }

// What an adoption is about: the position of the other unit's wording, and the supervisor's own
// unit, with the position of any wording that it would replace.
pub data Choice { position: Size, unit_id: Text, replaced: Size? }

// The words come from the record and not from the page, so nobody can be credited with any that
// they didn't write.
export mutation add(
  user: User,
  edit db: State,
  edit tx: Tx,
  number: Int,
  source_id: Text,
  seen_lesson: Seen<LessonDetails>,
  seen: Seen<Choice>,
) {
  _ = access.viewer(db, user)
  lesson = lessons.find_active(db, number)
  var record = db.responses_to(number)
  unit_id = seen.value.unit_id
  position = access.wording_to_adopt(db, tx.user_id, lesson, record, unit_id, source_id)
  seen_lesson.check_unchanged(
    lessons.details_of(lesson),
    "The lesson has been edited. Read it again before you adopt a reply.",
  )
  seen.check_unchanged(
    Choice { position, unit_id, replaced: record.current(unit_id) },
    if seen.value.position == position {
      "Your unit's reply has changed since you looked. Read it again first."
    } else {
      Objection.reworded.message
    },
  )
  if record.objection_to_adopting(position, plant_time.date_at(tx.now)) is some(objection) {
    fail calls.invalid(objection.message)
  }

  // A reply that already says this keeps its author, and whatever has been said about it.
  answer = record.wordings[position].answer
  if record.answer_of(unit_id) == answer { return }
  record.add_wording(Wording {
    unit_id,
    author_id: tx.user_id,
    answer,
    written_at: tx.now,
    predates_checks: false,
    origin: record.origin_of(position),
  })

  db.responses.put(number, record)
}
