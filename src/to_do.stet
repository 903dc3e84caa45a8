// What's waiting for one person.
import server/backend { Now, User }
import ./access { Viewer }
import ./board
import ./checks
import ./lessons
import ./progress { UnitStatus }
import ./readings
import ./replies
import ./state { State }

pub type Errand =
  | reply
  | answer_challenge
  | reword
  | finish_plan
  | review
  | check_reply
  | read_reply

pub data Task {
  errand: Errand,
  number: Int,
  title: Text,
  unit_id: Text,
  unit_name: Text,
  is_overdue: Bool,
}

// `count` includes the tasks that didn't fit in the list.
pub data ToDo { tasks: List<Task>, count: Int }

const most_listed = 6
const days_of_notice = 7  // before an agreed plan's deadline

export query mine(user: User, db: State, now: Now) -> ToDo {
  claim if succeeds { access.belongs(db, user) }

  viewer = access.viewer(db, user)

  // Those on open lessons go by their unit's deadline. A complete one may still have a reply for a
  // crew to read.
  var pressing = List<(Int, Task)>(), others = List<Task>()
  for card in board.all_cards(db, now) {
    if card.progress.stage is :withdrawn { continue }
    for status in card.progress.statuses {
      errand = errand_for(db, viewer, card.number, status) else continue
      found = Task {
        errand,
        number: card.number,
        title: card.title,
        unit_id: status.unit_id,
        unit_name: status.name,
        is_overdue: status.is_overdue and errand is not :read_reply,
      }

      if card.progress.stage.is_open {
        pressing.push((status.days_left, found))
      } else {
        others.push(found)
      }
    }
  }

  tasks = pressing.sorted_by(it => it.0).map(it => it.1) + others
  ToDo { count: tasks.size, tasks: tasks[..min(tasks.size, most_listed)] }
}

fn errand_for(db: State, viewer: Viewer, number: Int, status: UnitStatus) -> Errand? {
  if viewer.crew_unit() == status.unit_id {
    if readings.is_unread(db, viewer, number, db.responses_to(number)) { return :read_reply }
  } else if access.may_reply(db, viewer.id, status.unit_id) {
    if status.standing is :unanswered { return :reply }
    if status.standing is :challenged { return :answer_challenge }
    if status.standing is :sent_back { return :reword }
    if status.standing is :plan_agreed and status.days_left <= days_of_notice {
      return :finish_plan
    }
  } else if viewer.is_officer() and status.standing is :to_be_checked {
    (lesson, record) = (lessons.find(db, number), db.responses_to(number))
    if checks.options(db, viewer, lesson, record, status.unit_id).may_accept { return :check_reply }
  } else if status.standing.needs_endorsement() {
    (lesson, record) = (lessons.find(db, number), db.responses_to(number))
    options = replies.review_options(db, viewer.id, lesson, record, status.unit_id)

    // A peer who has challenged it has already had their say.
    if options.may_endorse and options.may_challenge { return :review }
  }

  none
}
