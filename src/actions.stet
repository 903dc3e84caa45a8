// The list of the plans that units have yet to carry out.
import time
import server/backend { Now, User }
import ../share/plant_time
import ./access
import ./progress { UnitStatus }
import ./records { Unit }
import ./state { State }
import ./units

pub data ListedPlan {
  number: Int,
  title: Text,
  unit: UnitStatus,
  responsible: Text,
  target: time.Date,
}

// Unit ids sort by age.
export query list(user: User, db: State, now: Now) -> List<ListedPlan> {
  claim succeeds == access.belongs(db, user)

  // Crew are sent their own unit's plans and no other's.
  claim if succeeds {
    every it in result {
      is_current_plan(db, it)
        and (not access.is_crew(db, user) or db.works_in(user.id, it.unit.unit_id))
    }
  }

  viewer = access.viewer(db, user)
  readable = units.in_service(db).filter(((id, _)) => viewer.may_read_reply(id))
  today = plant_time.date_at(now)
  var listed = List<ListedPlan>()
  for number in db.lessons.all().keys() {
    invariant every it in listed {
      is_current_plan(db, it) and viewer.may_read_reply(it.unit.unit_id)
    }

    listed.append(plans_on(db, number, readable, today))
  }

  listed.sorted_by(it => (it.target, it.number, it.unit.unit_id[..]))
}

spec fn is_current_plan(db: State, listed: ListedPlan) -> Bool {
  opaque
  db.lessons.row(listed.number) is some(lesson)
    and lesson.withdrawal is none
    and db.is_in_service(listed.unit.unit_id)
    and db.responses_to(listed.number).answer_of(listed.unit.unit_id)?.stance
      is some(:planned(plan))
    and plan.responsible == listed.responsible
    and plan.target == listed.target
}

fn plans_on(
  db: State,
  number: Int,
  readable: [(Text, Unit)],
  today: time.Date,
) -> List<ListedPlan> {
  claim every it in result {
    is_current_plan(db, it) and any (id, _) in readable { id == it.unit.unit_id }
  }

  proved require every (id, _) in readable { db.is_in_service(id) }

  lesson = db.lessons.get(number) else panic("the number is one of the table's keys")
  if lesson.withdrawal is not none { return [] }
  record = db.responses_to(number)
  readable.filter_map(((id, unit)) => {
    plan = try (try record.answer_of(id)).plan()
    ListedPlan {
      number,
      title: lesson.report.title,
      unit: progress.status_of(lesson, record, id, unit, today),
      responsible: plan.responsible,
      target: plan.target,
    }
  })
}
