// A supervisor's reply for their unit, and a peer's verdict on it.
import calls { Edit, Seen }
import time
import server/backend { Tx, User }
import ../share/plant_time
import ../share/spelling { says_something }
import ./access
import ./lessons { LessonDetails }
import ./responses { Answer, Note, Plan, Review, Verdict, Wording }
import ./state { State }
import ./texts { check_filled_in }

// The page says which unit and which text of the lesson it showed, since an officer may have
// changed either while the supervisor was typing.
export mutation save(
  user: User,
  edit db: State,
  edit tx: Tx,
  number: Int,
  unit_id: Text,
  seen_lesson: Seen<LessonDetails>,
  change: Edit<Answer?>,
) -> Answer? {
  spec was = (old db).responses_to(number)
  spec author_id = (old tx).user_id
  spec is_as_read = lessons.is_active_as(old db, number, seen_lesson.value)

  // It adds one wording to the lesson that was read, or none if the reply is as it was.
  claim if succeeds { is_as_read and result is not none }
  claim db.responses.differs_only_at(old db.responses, number)
  claim db.responses_to(number).reviews == was.reviews
    and db.responses_to(number).checks == was.checks
  claim if succeeds and result is some(it) {
    added = Wording { unit_id, author_id, answer: it, written_at: tx.now, predates_checks: false }
    db.responses_to(number).wordings
      == if was.answer_of(unit_id) == it { was.wordings } else { was.wordings + [added] }
  }

  spec today = plant_time.date_at((old tx).now)
  claim if succeeds and result is some(it) { has_sound_plan(it, was.answer_of(unit_id), today) }

  // A supervisor whose screen is up to date has their words saved as they typed them.
  claim if is_as_read and user.id == author_id and db.supervises(author_id, unit_id) {
    every typed: Answer {
      if identical(change, Edit.of(was.answer_of(unit_id), some(typed)))
          and says_something(typed.text)
          and has_sound_plan(typed, was.answer_of(unit_id), today) {
        succeeds and result == typed
      }
    }
  }

  _ = access.viewer(db, user)
  if not access.may_reply(db, tx.user_id, unit_id) {
    fail calls.forbidden("Only a unit's own supervisor can reply for it.")
  }

  lesson = lessons.find_active(db, number)
  seen_lesson.check_unchanged(
    lessons.details_of(lesson),
    "The lesson has been edited. Read it again before you reply.",
  )
  var record = db.responses_to(number)
  saved = record.answer_of(unit_id)
  answer = change.over(saved) else fail calls.invalid("A reply can be reworded, but not removed.")
  check_filled_in(answer.text, "text")
  if answer.plan() is some(plan) {
    check_plan(plan, plant_time.date_at(tx.now), was_target: saved?.plan()?.target)
  }

  // Saving a reply as it was mustn't cost it its endorsement or acceptance, or undo its being sent
  // back.
  if saved != answer {
    record.add_wording(Wording {
      unit_id,
      author_id: tx.user_id,
      answer,
      written_at: tx.now,
      predates_checks: false,
    })

    db.responses.put(number, record)
  }

  answer
}

fn check_plan(plan: Plan, today: time.Date, was_target: time.Date?) {
  check_filled_in(plan.meanwhile, "stance.planned.meanwhile")
  check_filled_in(plan.responsible, "stance.planned.responsible")

  // An overdue plan can be reworded without moving its target.
  if plan.target < today and was_target != plan.target {
    fail calls.invalid("That day has already passed.", field: "stance.planned.target")
  }
}

// If it's a plan, each part is filled in, and its target either hasn't passed or isn't new.
spec fn has_sound_plan(answer: Answer, saved: Answer?, today: time.Date) -> Bool {
  :planned(plan) = answer.stance else return true
  says_something(plan.meanwhile)
    and says_something(plan.responsible)
    and (plan.target >= today
      or (saved?.stance is some(:planned(earlier)) and earlier.target == plan.target))
}

// What a verdict or a check is about: the position of a wording, and the ids of the unit's tagged
// kinds of equipment, which are sorted so that their order in a form makes no difference.
pub data Subject { position: Size, kinds: List<Text> }

pub fn check_as_seen(seen: Seen<Subject>, position: Size, kinds: [Text]) {
  seen.check_unchanged(
    Subject { position, kinds: kinds.sorted() },
    if seen.value.position == position {
      "That unit's tagged equipment has changed since you looked. Check it again first."
    } else {
      responses.Objection.reworded.message
    },
  )
}

export mutation review(
  user: User,
  edit db: State,
  edit tx: Tx,
  number: Int,
  unit_id: Text,
  seen: Seen<Subject>,
  verdict: Verdict,
  note: Note,
) {
  // It adds just the verdict that was given, on the wording and the equipment that were seen, in
  // the lesson and the unit that were named.
  spec was = (old db).responses_to(number)
  spec position = seen.value.position
  spec kinds = tagged_kinds(old db, number, unit_id)
  spec is_as_seen = kinds is some(it) and it.sorted() == seen.value.kinds
  claim db.responses.differs_only_at(old db.responses, number)
  claim db.responses_to(number).wordings == was.wordings
    and db.responses_to(number).checks == was.checks
  claim if succeeds { was.is_current(unit_id, position) and is_as_seen }
  claim if succeeds {
    was.wordings[position].answer.stance is :dismissed and not was.is_sent_back(position)
  }

  claim if succeeds {
    db.lessons.row(number) is some(lesson)
      and db.units.row(unit_id) is some(unit)
      and not unit.is_retired
      and unit.has_any(lesson.tags)
  }

  claim if succeeds {
    (reviewer_id, from_unit, reviewed_at) = (tx.user_id, db.supervised_unit(tx.user_id), tx.now)
    added = Review { position, reviewer_id, verdict, note, reviewed_at, from_unit, kinds }
    db.responses_to(number).reviews == was.reviews + [added]
  }

  // The rules aren't kept by refusing everything.
  claim if verdict is :endorsed
      and user.id == tx.user_id
      and is_as_seen
      and is_free_to_endorse(old db, user.id, number, unit_id, position) {
    succeeds
  }

  _ = access.viewer(db, user)
  lesson = lessons.find_active(db, number)
  var record = db.responses_to(number)
  occasion = access.occasion_to_review(db, tx.user_id, lesson, record, unit_id)
  check_as_seen(seen, occasion.position, occasion.kinds)
  if verdict is :challenged and not says_something(note) {
    fail calls.invalid("Say why you disagree.", field: "note")
  }

  record.add_review(occasion, verdict, note, tx.now) catch objection {
    fail calls.invalid(objection.message)
  }

  db.responses.put(number, record)
}

pub spec fn tagged_kinds(db: State, number: Int, unit_id: Str) -> List<Text>? {
  (try db.units.row(unit_id)).tagged_kinds((try db.lessons.row(number)).tags)
}

// The dismissal needs an endorsement, and this peer has yet to review it with all of the unit's
// tagged equipment. Nobody who had a hand in it has endorsed one of theirs, and its unit hasn't
// endorsed their unit.
spec fn is_free_to_endorse(
  db: State,
  peer_id: Str,
  number: Int,
  unit_id: Str,
  position: Size,
) -> Bool {
  db.lessons.row(number) is some(lesson)
    and db.responses.row(number) is some(record)
    and db.units.row(unit_id) is some(unit)
    and db.posts.row(peer_id) is some(post)
    and lesson.withdrawal is none
    and not unit.is_retired
    and unit.has_any(lesson.tags)
    and db.supervises(peer_id, post.unit_id)
    and post.unit_id != unit_id
    and record.is_current(unit_id, position)
    and record.wordings[position].answer.stance is :dismissed
    and not record.is_sent_back(position)
    and not record.had_hand_in(peer_id, position)
    and record.has_yet_to_review(peer_id, position, unit.tagged_kinds(lesson.tags))
    and every earlier in record.reviews {
      if earlier.verdict is :endorsed and record.had_hand_in(earlier.reviewer_id, position) {
        not record.had_hand_in(peer_id, earlier.position)
      }
        and if earlier.verdict is :endorsed and earlier.from_unit == unit_id {
          record.wordings[earlier.position].unit_id != post.unit_id
        }
    }
}
