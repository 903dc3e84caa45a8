// A supervisor's reply for their unit, and a peer's verdict on it.
import calls { Edit, Seen }
import server/backend { Tx, User }
import ./access
import ./lessons { LessonDetails }
import ./responses { Answer, Note, Review, Verdict, Wording }
import ./state { State }

// The page says which unit and which text of the lesson it showed, since an officer may have
// changed either while the supervisor was typing.
export mutation save(
  user: User,
  edit db: State,
  edit tx: Tx,
  number: Int,
  unit_id: Text,
  seen_lesson: Seen<LessonDetails>,
  change: Edit<Answer?>,
) -> Answer? {
  _ = access.viewer(db, user)
  if not access.may_reply(db, tx.user_id, unit_id) {
    fail calls.forbidden("Only a unit's own supervisor can reply for it.")
  }

  lesson = lessons.find_active(db, number)
  seen_lesson.check_unchanged(
    lessons.details_of(lesson),
    "The lesson has been edited. Read it again before you reply.",
  )
  var record = db.responses_to(number)
  saved = record.answer_of(unit_id)
  answer = change.over(saved) else fail calls.invalid("A reply can be reworded, but not removed.")

  // Saving a reply as it was mustn't cost it its endorsement.
  if saved != answer {
    record.add_wording(Wording { unit_id, author_id: tx.user_id, answer, written_at: tx.now })
    db.responses.put(number, record)
  }

  answer
}

// `seen` is the position of the wording that the reviewer read.
export mutation review(
  user: User,
  edit db: State,
  edit tx: Tx,
  number: Int,
  unit_id: Text,
  seen: Seen<Size>,
  verdict: Verdict,
  note: Note,
) {
  _ = access.viewer(db, user)
  lesson = lessons.find_active(db, number)
  var record = db.responses_to(number)
  position = access.wording_to_review(db, tx.user_id, lesson, record, unit_id)
  seen.check_unchanged(position, responses.Objection.reworded.message)
  if verdict is :challenged and note.is_blank() {
    fail calls.invalid("Say why you disagree.", field: "note")
  }

  given = Review { position, reviewer_id: tx.user_id, verdict, note, reviewed_at: tx.now }
  record.add_review(given) catch objection { fail calls.invalid(objection.message) }
  db.responses.put(number, record)
}
