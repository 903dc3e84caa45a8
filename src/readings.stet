// Which of a unit's crew have read its reply. A rewording has to be read again.
import calls { Seen }
import server/backend { Tx, User }
import ./access { Viewer }
import ./account
import ./lessons
import ./responses { Objection, Responses }
import ./state { State }
import ./units

pub data Readers { have_read: List<Text>, have_not: List<Text>, may_mark: Bool }

fn has_read(db: State, number: Int, user_id: Text, position: Size) -> Bool {
  db.readings.get((number, user_id)) == position
}

// Whether the viewer is in a crew whose reply they've yet to read.
pub fn is_unread(db: State, viewer: Viewer, number: Int, record: Responses) -> Bool {
  unit_id = viewer.crew_unit() else return false
  record.current(unit_id) is some(position) and not has_read(db, number, viewer.id, position)
}

// Returns none if the unit hasn't replied, or if it's no business of the viewer's.
pub fn readers(
  db: State,
  viewer: Viewer,
  number: Int,
  record: Responses,
  unit_id: Str,
) -> Readers? {
  if not viewer.may_hear_crew(unit_id) { return none }
  position = try record.current(unit_id)
  var found = Readers {
    have_read: [],
    have_not: [],
    may_mark: is_unread(db, viewer, number, record),
  }

  for id in units.crew_ids(db, unit_id) {
    edit names = if has_read(db, number, id, position) { found.have_read } else { found.have_not }
    names.push(account.name_of(db, id))
  }

  found
}

// `seen` is the position of the wording that they read.
export mutation mark(user: User, edit db: State, edit tx: Tx, number: Int, seen: Seen<Size>) {
  unit_id = access.viewer(db, user).crew_unit()
    else fail calls.forbidden("Only a unit's crew mark its reply as read.")
  _ = lessons.find_active(db, number)
  position = db.responses_to(number).current(unit_id)
    else fail calls.not_found("Your unit hasn't replied yet.")
  seen.check_unchanged(position, Objection.reworded.message)
  db.readings.put((number, tx.user_id), position)
}
