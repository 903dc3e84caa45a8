// The plant's units, and the equipment that each has.
import calls { Edit }
import server/backend { Request, Staff, Tx, User }
import server/members { Members }
import ../share/spelling
import ./access
import ./account
import ./equipment
import ./records { Name, Signature, Unit, UnitCode, UnitEdit }
import ./state { database, State, signature_of }
import ./texts { check_filled_in }

// What an officer types about a unit.
pub data UnitDetails {
  code: UnitCode,
  name: Name,
  equipment: List<Text> = [],
  is_retired: Bool = false,
}

fn details_of(unit: Unit) -> UnitDetails {
  Unit { code, name, equipment: kinds, is_retired } = unit
  UnitDetails { code, name, equipment: kinds, is_retired }
}

fn UnitDetails.to_row(self) -> Unit {
  Unit { code: @code, name: @name, equipment: @equipment, is_retired: @is_retired }
}

pub data ListedUnit {
  key id: Text,
  unit: UnitDetails,
  equipment_names: List<Text>,
  supervisors: List<Text>,
  crew_count: Int,
}

// Returns each unit with its id, in the order that they were added. A plant usually lists them in
// the order that the gas flows.
pub fn all_units(db: State) -> List<(Text, Unit)> { db.units.all().to_list() }

pub fn in_service(db: State) -> List<(Text, Unit)> {
  // A lesson is complete once these have answered, so none may be left out.
  claim every id: Text {
    if db.units.row(id) is some(unit) and not unit.is_retired { result.has((id, unit)) }
  }

  claim every (id, unit) in result { db.units.row(id) == unit and not unit.is_retired }

  all_units(db).filter(((_, unit)) => not unit.is_retired)
}

pub fn supervisor_ids(db: State, unit_id: Str) -> List<Text> {
  posted_ids(db, unit_id, is_supervisor: true)
}

pub fn crew_ids(db: State, unit_id: Str) -> List<Text> {
  posted_ids(db, unit_id, is_supervisor: false)
}

fn posted_ids(db: State, unit_id: Str, is_supervisor: Bool) -> List<Text> {
  posted = db.posts.all_with_key(it => it.unit, unit_id).to_list()
  posted.filter(((_, post)) => post.is_supervisor == is_supervisor).map(((id, _)) => id)
}

export query list(request: Request, user: User) -> List<ListedUnit> {
  accounts = database.members()
  database.read(request, db => shown_to(user, db, accounts))
}

pub fn shown_to(user: User, db: State, accounts: Members) -> List<ListedUnit> {
  claim if succeeds { access.belongs(db, user) }

  _ = access.viewer(db, user)
  all_units(db).map(((id, unit)) => ListedUnit {
    id,
    unit: details_of(unit),
    equipment_names: equipment.names(db, unit.equipment),
    supervisors: supervisor_ids(db, id).map(it => supervisor_label(db, accounts, it)).sorted(),
    crew_count: crew_ids(db, id).size,
  })
}

fn supervisor_label(db: State, accounts: Members, user_id: Str) -> Text {
  name = account.name_of(db, user_id)
  if account.has_accepted(accounts, user_id) { name } else { "{name} (invited)" }
}

export mutation add(_: Staff, edit db: State, edit tx: Tx, unit: UnitDetails) -> Text {
  id = tx.new_id()
  check_unit(db, id, unit)
  db.units.insert(id, unit.to_row())
  id
}

export mutation update(
  _: Staff,
  edit db: State,
  edit tx: Tx,
  id: Text,
  change: Edit<UnitDetails>,
) -> UnitDetails {
  saved = db.units.get(id) else fail calls.not_found("There's no such unit.")
  unit = change.over(details_of(saved))
  check_unit(db, id, unit)
  record_on_replies(edit db, id, saved, unit.to_row(), signature_of(tx))
  db.units.put(id, unit.to_row())
  unit
}

// Retiring a unit or taking equipment off it can complete a lesson, so its replies say who did
// that. A withdrawn lesson stays as it is.
fn record_on_replies(edit db: State, id: Text, was: Unit, now: Unit, signature: Signature) {
  numbers = db.lessons.all().keys()
  for done, number in numbers {
    invariant every key: (Int, Text) {
      if key.1 == id
          and numbers[..done].has(key.0)
          and edit_on_reply(old db, key.0, id, was, now, signature) is some(it) {
        db.unit_edits.row(key) == (old db).edits_of(key.0, id) + [it]
      } else {
        db.unit_edits.row(key) == (old db).unit_edits.row(key)
      }
    }

    made = edit_on_reply(db, number, id, was, now, signature) else continue
    db.unit_edits.put((number, id), db.edits_of(number, id) + [made])
  }
}

fn edit_on_reply(
  db: State,
  number: Int,
  id: Str,
  was: Unit,
  now: Unit,
  signature: Signature,
) -> UnitEdit? {
  lesson = try db.lessons.get(number)
  made = try records.unit_edit(was, now, lesson.tags, signature)
  if lesson.withdrawal is none and db.responses_to(number).current(id) is not none {
    made
  } else {
    none
  }
}

fn check_unit(db: State, id: Str, unit: UnitDetails) {
  check_filled_in(unit.name, "name")
  check_filled_in(unit.code, "code")
  equipment.check_listed(db, unit.equipment)
  was = db.units.get(id)
  for (other_id, other) in all_units(db) {
    if other_id != id and spelling.clashes(unit.code, other.code, was?.code) {
      fail calls.invalid("{other.name} already has that code.", field: "code")
    }

    if other_id != id and spelling.clashes(unit.name, other.name, was?.name) {
      fail calls.invalid("Another unit already has that name.", field: "name")
    }
  }
}
