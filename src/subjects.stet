// How the page says what a verdict or a check is about, and how that's held against the record.
import calls { Seen }
import ./responses { Objection }
import ./state { State }

// What a verdict or a check is about: the position of a wording, and the ids of the unit's tagged
// kinds of equipment, which are sorted so that their order in a form makes no difference.
pub data Subject { position: Size, kinds: List<Text> }

pub fn check_as_seen(seen: Seen<Subject>, position: Size, kinds: [Text]) {
  seen.check_unchanged(
    Subject { position, kinds: kinds.sorted() },
    if seen.value.position == position {
      "That unit's tagged equipment has changed since you looked. Check it again first."
    } else {
      Objection.reworded.message
    },
  )
}

// The kinds that a claim compares with those that were seen.
pub spec fn tagged_kinds(db: State, number: Int, unit_id: Str) -> List<Text>? {
  (try db.units.row(unit_id)).tagged_kinds((try db.lessons.row(number)).tags)
}
