// What's waiting for one person.
import server/backend { Now, User }
import ./access { Viewer }
import ./board { LessonCard }
import ./lessons
import ./peers
import ./progress { UnitStatus }
import ./readings
import ./state { State }

pub type Errand = reply | answer_challenge | review | read_reply

pub data Task {
  errand: Errand,
  number: Int,
  title: Text,
  unit_id: Text,
  unit_name: Text,
  is_overdue: Bool,
}

// `count` includes the tasks that didn't fit in the list.
pub data ToDo { tasks: List<Task>, count: Int }

const most_listed = 6

export query mine(user: User, db: State, now: Now) -> ToDo {
  claim if succeeds { access.belongs(db, user) }

  viewer = access.viewer(db, user)
  var tasks = List<Task>()
  for card in most_pressing_first(board.all_cards(db, now)) {
    for status in card.progress.statuses {
      errand = errand_for(db, viewer, card.number, status) else continue
      tasks.push(Task {
        errand,
        number: card.number,
        title: card.title,
        unit_id: status.unit_id,
        unit_name: status.name,
        is_overdue: card.progress.stage is :overdue and errand is not :read_reply,
      })
    }
  }

  ToDo { count: tasks.size, tasks: tasks[..min(tasks.size, most_listed)] }
}

// Open lessons go by when they're due. A complete one may still have a reply for a crew to read.
fn most_pressing_first(cards: [LessonCard]) -> List<LessonCard> {
  open = cards.filter(card => card.progress.stage.is_open)
  open.sorted_by(card => card.progress.days_left)
    + cards.filter(card => card.progress.stage is :complete)
}

fn errand_for(db: State, viewer: Viewer, number: Int, status: UnitStatus) -> Errand? {
  if viewer.crew_unit() == status.unit_id {
    if readings.is_unread(db, viewer, number, db.responses_to(number)) { return :read_reply }
  } else if access.may_reply(db, viewer.id, status.unit_id) {
    if status.standing is :unanswered { return :reply }
    if status.standing is :challenged { return :answer_challenge }
  } else if status.standing.needs_endorsement() {
    (lesson, record) = (lessons.find(db, number), db.responses_to(number))
    options = peers.options(db, viewer.id, lesson, record, status.unit_id)

    // A peer who has challenged it has already had their say.
    if options.may_endorse and options.may_challenge { return :review }
  }

  none
}
