// How far the plant has got with a lesson. This is worked out afresh each time and never saved, so
// it can't fall behind a rewording, a new unit or a change of equipment.
import time
import server/backend { Now, User }
import ../share/plant_time
import ../share/standing { Stage, Standing }
import ./access
import ./lessons
import ./records { Lesson, Unit }
import ./responses { Responses }
import ./state { State }
import ./units

// Everyone in the plant may see this. `days_left` is negative once the deadline has passed.
pub data UnitStatus {
  key unit_id: Text,
  code: Text,
  name: Text,
  standing: Standing,
  deadline: time.Date,
  days_left: Int,
  is_overdue: Bool,
}

// `statuses` has each unit that's in service. `due` is the earliest deadline among the unsettled
// ones, or the lesson's due date if there are none.
pub data Progress { stage: Stage, statuses: List<UnitStatus>, due: time.Date, days_left: Int }

export query of_lesson(user: User, db: State, now: Now, number: Int) -> Progress {
  claim succeeds == (access.belongs(db, user) and db.lessons.row(number) is not none)
  claim if succeeds { (result.stage is :complete) == is_complete(db, number) }
  claim if succeeds and db.lessons.row(number) is some(lesson) {
    has_true_dates(db, lesson, db.responses_to(number), plant_time.date_at(now), result)
  }

  _ = access.viewer(db, user)
  work_out(db, lessons.find(db, number), db.responses_to(number), plant_time.date_at(now))
}

pub fn work_out(db: State, lesson: Lesson, record: Responses, today: time.Date) -> Progress {
  claim (result.stage is :complete) == completes(db, lesson, record)
  claim has_true_dates(db, lesson, record, today, result)

  statuses = units.in_service(db).map(((id, unit)) => status_of(lesson, record, id, unit, today))
  all_settled = not statuses.is_empty() and statuses.all(status => status.standing.is_settled)
  is_late = statuses.any(status => status.is_overdue)
  stage = stage_of(lesson.withdrawal is not none, all_settled, is_late)
  due = statuses.filter(it => not it.standing.is_settled).map(it => it.deadline).min()
    else lesson.due
  Progress { stage, statuses, due, days_left: due.day_number() - today.day_number() }
}

pub fn status_of(
  lesson: Lesson,
  record: Responses,
  unit_id: Str,
  unit: Unit,
  today: time.Date,
) -> UnitStatus {
  claim result.unit_id == unit_id and is_true_status(lesson, record, unit, today, result)

  standing = record.standing(unit_id, unit.tagged_kinds(lesson.tags))
  deadline = record.agreed_target(unit_id) else lesson.due
  UnitStatus {
    unit_id,
    code: unit.code,
    name: unit.name,
    standing,
    deadline,
    days_left: deadline.day_number() - today.day_number(),
    is_overdue: lesson.withdrawal is none and not standing.is_settled and today > deadline,
  }
}

table stage_of(is_withdrawn: Bool, all_settled: Bool, is_late: Bool) -> Stage {
  true  | _     | _     => :withdrawn
  false | true  | _     => :complete
  false | false | true  => :overdue
  false | false | false => :open
}

pub spec fn is_complete(db: State, number: Int) -> Bool {
  db.lessons.row(number) is some(lesson) and completes(db, lesson, db.responses_to(number))
}

pub spec fn is_open(db: State, number: Int) -> Bool {
  db.lessons.row(number) is some(lesson)
    and lesson.withdrawal is none
    and not is_complete(db, number)
}

// This is the owner's rule. A plant with no units has answered nothing.
spec fn completes(db: State, lesson: Lesson, record: Responses) -> Bool {
  opaque
  lesson.withdrawal is none and any id: Text { db.is_in_service(id) } and every id: Text {
    if db.units.row(id) is some(unit) and not unit.is_retired {
      responses.is_answered(record, id, unit.tagged_kinds(lesson.tags))
    }
  }
}

// The owner's rules of deadlines, for a lesson and then for one of its units.
spec fn has_true_dates(
  db: State,
  lesson: Lesson,
  record: Responses,
  today: time.Date,
  shown: Progress,
) -> Bool {
  opaque
  every id: Text {
    if db.is_in_service(id) {
      any status in shown.statuses { status.unit_id == id }
    }
  }
    and every status in shown.statuses {
      db.units.row(status.unit_id) is some(unit)
        and not unit.is_retired
        and is_true_status(lesson, record, unit, today, status)
        and (status.standing.is_settled or shown.due <= status.deadline)
    }
    and (shown.stage is :overdue) == any status in shown.statuses { status.is_overdue }
    and if any status in shown.statuses { not status.standing.is_settled } {
      any status in shown.statuses {
        not status.standing.is_settled and shown.due == status.deadline
      }
    }
}

spec fn is_true_status(
  lesson: Lesson,
  record: Responses,
  unit: Unit,
  today: time.Date,
  status: UnitStatus,
) -> Bool {
  UnitStatus { unit_id, standing, deadline, is_overdue, .. } = status
  is_settled = responses.is_answered(record, unit_id, unit.tagged_kinds(lesson.tags))
  standing.is_settled == is_settled
    and deadline == (record.agreed_target(unit_id) else lesson.due)
    and is_overdue == (lesson.withdrawal is none and not is_settled and today > deadline)
}

// The harm: a lesson goes complete on a promise, or on words that an officer turned down.
pub proof fn no_promise_completes(db: State, number: Int, unit_id: Text, position: Size) {
  record = db.responses_to(number)

  require db.is_in_service(unit_id) and record.is_current(unit_id, position)
  require record.wordings[position].answer.stance is :planned(_)
    or any it in record.checks { it.position == position and it.finding is :sent_back }

  claim not is_complete(db, number)
}
