// A supervisor's reply for their unit. A peer's verdict on it is in verdicts.stet.
import calls { Edit, Seen }
import time
import server/backend { Tx, User }
import server/members { Members }
import ../share/plant_time
import ../share/spelling { says_something }
import ./access
import ./account
import ./lessons { LessonDetails }
import ./records { Lesson }
import ./responses { Answer, Note, Plan, Responses, Review, Verdict, Wording }
import ./state { State }
import ./subjects { Subject }
import ./texts { check_filled_in }
import ./units

part verdicts

// The page says which unit and which text of the lesson it showed, since an officer may have
// changed either while the supervisor was typing.
export mutation save(
  user: User,
  edit db: State,
  edit tx: Tx,
  number: Int,
  unit_id: Text,
  seen_lesson: Seen<LessonDetails>,
  change: Edit<Answer?>,
) -> Answer? {
  spec was = (old db).responses_to(number)
  spec author_id = (old tx).user_id
  spec is_as_read = lessons.is_active_as(old db, number, seen_lesson.value)

  // It adds one wording to the lesson that was read, or none if the reply is as it was.
  claim if succeeds { is_as_read and result is not none }
  claim db.responses.differs_only_at(old db.responses, number)
  claim db.responses_to(number).reviews == was.reviews
    and db.responses_to(number).checks == was.checks
  claim if succeeds and result is some(it) {
    added = Wording { unit_id, author_id, answer: it, written_at: tx.now, predates_checks: false }
    db.responses_to(number).wordings
      == if was.answer_of(unit_id) == it { was.wordings } else { was.wordings + [added] }
  }

  spec today = plant_time.date_at((old tx).now)
  claim if succeeds and result is some(it) { has_sound_plan(it, was.answer_of(unit_id), today) }

  // A supervisor whose screen is up to date has their words saved as they typed them.
  claim if is_as_read and user.id == author_id and db.supervises(author_id, unit_id) {
    every typed: Answer {
      if identical(change, Edit.of(was.answer_of(unit_id), some(typed)))
          and says_something(typed.text)
          and has_sound_plan(typed, was.answer_of(unit_id), today) {
        succeeds and result == typed
      }
    }
  }

  _ = access.viewer(db, user)
  if not access.may_reply(db, tx.user_id, unit_id) {
    fail calls.forbidden("Only a unit's own supervisor can reply for it.")
  }

  lesson = lessons.find_active(db, number)
  seen_lesson.check_unchanged(
    lessons.details_of(lesson),
    "The lesson has been edited. Read it again before you reply.",
  )
  var record = db.responses_to(number)
  saved = record.answer_of(unit_id)
  answer = change.over(saved) else fail calls.invalid("A reply can be reworded, but not removed.")
  check_filled_in(answer.text, "text")
  if answer.plan() is some(plan) {
    check_plan(plan, plant_time.date_at(tx.now), was_target: saved?.plan()?.target)
  }

  // Saving a reply as it was mustn't cost it its endorsement or acceptance, or undo its being sent
  // back.
  if saved != answer {
    record.add_wording(Wording {
      unit_id,
      author_id: tx.user_id,
      answer,
      written_at: tx.now,
      predates_checks: false,
    })

    db.responses.put(number, record)
  }

  answer
}

fn check_plan(plan: Plan, today: time.Date, was_target: time.Date?) {
  check_filled_in(plan.meanwhile, "stance.planned.meanwhile")
  check_filled_in(plan.responsible, "stance.planned.responsible")

  // An overdue plan can be reworded without moving its target.
  if plan.target < today and was_target != plan.target {
    fail calls.invalid("That day has already passed.", field: "stance.planned.target")
  }
}

// If it's a plan, each part is filled in, and its target either hasn't passed or isn't new.
spec fn has_sound_plan(answer: Answer, saved: Answer?, today: time.Date) -> Bool {
  :planned(plan) = answer.stance else return true
  says_something(plan.meanwhile)
    and says_something(plan.responsible)
    and (plan.target >= today
      or (saved?.stance is some(:planned(earlier)) and earlier.target == plan.target))
}
