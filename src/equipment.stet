// The kinds of equipment. Units list them and lessons are tagged with them, both by id, so a
// difference in spelling can't excuse a dismissal from its endorsement.
import calls { Edit }
import unicode
import server/backend { Staff, Tx }
import ./records { Name }
import ./state { State }

pub data Kind { key id: Text, name: Name }

pub fn all_kinds(db: State) -> List<Kind> {
  kinds = db.equipment.all().map(row => Kind { id: row.key(), name: row.value() })
  kinds.sorted_by(kind => unicode.name_key(kind.name))
}

pub fn names(db: State, ids: [Text]) -> List<Text> {
  found: List<Text> = ids.filter_map(id => db.equipment.get(id))
  found.sorted_by(name => unicode.name_key(name))
}

pub fn check_listed(db: State, ids: [Text]) {
  if not ids.all(id => db.equipment.has(id)) { fail calls.invalid(was_removed) }
  if Set.of(ids).size < ids.size {
    fail calls.invalid("Choose each kind of equipment only once.")
  }
}

export query list(_: Staff, db: State) -> List<Kind> { all_kinds(db) }

export mutation add(_: Staff, edit db: State, edit tx: Tx, name: Name) -> Text {
  id = tx.new_id()
  check_name_is_free(db, id, name)
  db.equipment.insert(id, name)
  id
}

const usual_kinds: List<Name> = [
  "Amine contactor", "Centrifugal compressor", "Fired heater", "Flare header", "Gas turbine",
  "Heat exchanger", "H₂S detector", "Loading arm", "Pig receiver", "Relief valve",
  "Storage sphere", "Sulfur pit",
]

// Saves a new plant some typing.
export mutation add_usual(_: Staff, edit db: State, edit tx: Tx) {
  for name in usual_kinds {
    if named(db, name) is none { db.equipment.insert(tx.new_id(), name) }
  }
}

export mutation rename(_: Staff, edit db: State, id: Text, change: Edit<Name>) -> Name {
  name = change.over(db.equipment.get(id) else fail calls.not_found(was_removed))
  check_name_is_free(db, id, name)
  db.equipment.put(id, name)
  name
}

const was_removed = "That kind of equipment is no longer on the plant's list."

fn named(db: State, name: Str) -> Kind? {
  all_kinds(db).first_where(kind => unicode.name_key(kind.name) == unicode.name_key(name))
}

fn check_name_is_free(db: State, id: Str, name: Str) {
  if named(db, name) is some(other) and other.id != id {
    fail calls.invalid("“{other.name}” is already on the list.")
  }
}
