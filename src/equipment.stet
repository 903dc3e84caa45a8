// The kinds of equipment. Units list them and lessons are tagged with them, both by id, so a
// difference in spelling can't excuse a dismissal from its endorsement.
import calls { Edit }
import server/backend { Staff, Tx }
import ../share/spelling
import ./records { Name }
import ./state { State }
import ./texts { check_filled_in }

pub data Kind { key id: Text, name: Name }

fn all_kinds(db: State) -> List<Kind> {
  kinds = db.equipment.all().map(row => Kind { id: row.key(), name: row.value() })
  kinds.sorted_by(kind => spelling.plain(kind.name))
}

pub fn names(db: State, ids: [Text]) -> List<Text> {
  found: List<Text> = ids.filter_map(id => db.equipment.get(id))
  found.sorted_by(name => spelling.plain(name))
}

pub fn check_listed(db: State, ids: [Text]) {
  if not ids.all(id => db.equipment.has(id)) { fail calls.invalid(was_removed) }
  if Set.of(ids).size < ids.size {
    fail calls.invalid("Choose each kind of equipment only once.")
  }
}

export query list(_: Staff, db: State) -> List<Kind> { all_kinds(db) }

export mutation add(_: Staff, edit db: State, edit tx: Tx, name: Name) -> Text {
  add_kind(edit db, edit tx, name)
}

fn add_kind(edit db: State, edit tx: Tx, name: Name) -> Text {
  id = tx.new_id()
  check_name(db, id, name)
  db.equipment.insert(id, name)
  id
}

const usual_kinds: List<Name> = [
  "Amine contactor", "Centrifugal compressor", "Fired heater", "Flare header", "Gas turbine",
  "Heat exchanger", "H₂S detector", "Loading arm", "Pig receiver", "Relief valve",
  "Storage sphere", "Sulfur pit",
]

// Saves a new plant some typing.
export mutation add_usual(_: Staff, edit db: State, edit tx: Tx) {
  for name in usual_kinds {
    invariant every id: Text {
      if db.equipment.row(id) is some(saved) and (old db).equipment.row(id) != saved {
        spelling.says_something(saved)
      }
    }

    if not is_listed(db, name) { _ = add_kind(edit db, edit tx, name) }
  }
}

export mutation rename(_: Staff, edit db: State, id: Text, change: Edit<Name>) -> Name {
  name = change.over(db.equipment.get(id) else fail calls.not_found(was_removed))
  check_name(db, id, name)
  db.equipment.put(id, name)
  name
}

pub data Usage { kind: Kind, unit_names: List<Text>, lesson_count: Int, may_remove: Bool }

export query usage(_: Staff, db: State) -> List<Usage> {
  all_kinds(db).map(kind => usage_of(db, kind))
}

fn usage_of(db: State, kind: Kind) -> Usage {
  owners = db.units.all().values().filter(unit => unit.equipment.has(kind.id))
  lesson_count = db.lessons.all().values().count(lesson => lesson.tags.has(kind.id))
  may_remove = owners.is_empty() and lesson_count == 0
  Usage { kind, unit_names: owners.map(unit => unit.name), lesson_count, may_remove }
}

export mutation remove(_: Staff, edit db: State, id: Text) {
  name = db.equipment.get(id) else return
  if not usage_of(db, Kind { id, name }).may_remove {
    fail calls.invalid("“{name}” is in use by a unit or a lesson, so it has to stay.")
  }

  db.equipment.remove(id)
}

const was_removed = "That kind of equipment is no longer on the plant's list."

fn is_listed(db: State, name: Str) -> Bool {
  all_kinds(db).any(kind => spelling.is_same(kind.name, name))
}

fn check_name(db: State, id: Str, name: Str) {
  check_filled_in(name, "name")
  was = db.equipment.get(id)
  twin = all_kinds(db).first_where(it => it.id != id and spelling.clashes(name, it.name, was))
  if twin is some(other) { fail calls.invalid("“{other.name}” is already on the list.") }
}
