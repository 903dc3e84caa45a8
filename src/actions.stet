// The list of the plans that units have yet to carry out.
import time
import server/backend { Now, User }
import ../share/plant_time
import ./access
import ./progress { UnitStatus }
import ./records { Unit }
import ./state { State }
import ./units

pub data ListedPlan {
  number: Int,
  title: Text,
  unit: UnitStatus,
  responsible: Text,
  target: time.Date,
}

// Unit ids sort by age.
export query list(user: User, db: State, now: Now) -> List<ListedPlan> {
  claim succeeds == access.belongs(db, user)

  viewer = access.viewer(db, user)
  readable = units.in_service(db).filter(((id, _)) => viewer.may_read_reply(id))
  today = plant_time.date_at(now)
  listed = db.lessons.all().keys().flat_map(number => plans_on(db, number, readable, today))
  listed.sorted_by(it => (it.target, it.number, it.unit.unit_id[..]))
}

fn plans_on(
  db: State,
  number: Int,
  readable: [(Text, Unit)],
  today: time.Date,
) -> List<ListedPlan> {
  lesson = db.lessons.get(number) else panic("the number is one of the table's keys")
  if lesson.withdrawal is not none { return [] }
  record = db.responses_to(number)
  readable.filter_map(((id, unit)) => {
    plan = try (try record.answer_of(id)).plan()
    ListedPlan {
      number,
      title: lesson.report.title,
      unit: progress.status_of(lesson, record, id, unit, today),
      responsible: plan.responsible,
      target: plan.target,
    }
  })
}
