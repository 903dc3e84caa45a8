// A safety officer's check of a unit's reply.
import calls { Seen }
import server/backend { Staff, Tx }
import ../share/spelling { says_something }
import ./access { Viewer }
import ./lessons
import ./records { Lesson }
import ./responses { Check, Finding, Note, Responses }
import ./state { State, signature_of }
import ./subjects { Subject }

export mutation add(
  _: Staff,
  edit db: State,
  edit tx: Tx,
  number: Int,
  unit_id: Text,
  seen: Seen<Subject>,
  finding: Finding,
  note: Note,
) {
  // It adds just the finding that was given, on the wording and the equipment that were seen, in
  // the lesson and the unit that were named.
  spec was = (old db).responses_to(number)
  spec seen_kinds = subjects.tagged_kinds(old db, number, unit_id)
  spec is_as_seen = was.is_current(unit_id, seen.value.position)
    and seen_kinds is some(it)
    and it.sorted() == seen.value.kinds
  claim db.responses.differs_only_at(old db.responses, number)
  claim db.responses_to(number).wordings == was.wordings
    and db.responses_to(number).reviews == was.reviews
  claim if succeeds { is_as_seen }
  claim if succeeds and seen_kinds is some(it) {
    added = Check {
      position: seen.value.position,
      finding,
      note,
      kinds: it,
      signature: signature_of(tx),
    }

    db.responses_to(number).checks == was.checks + [added]
  }

  // The rules aren't kept by refusing everything.
  claim if is_as_seen
      and (finding is :accepted or says_something(note))
      and is_free_to_check(
        old db,
        (old tx).user_id,
        number,
        unit_id,
        seen.value.position,
        finding,
      ) {
    succeeds
  }

  lesson = lessons.find_active(db, number)
  var record = db.responses_to(number)
  (position, kinds) = access.current_reply(db, lesson, record, unit_id)
  subjects.check_as_seen(seen, position, kinds)
  if finding is :sent_back and not says_something(note) {
    fail calls.invalid("Say why you're sending it back.", field: "note")
  }

  record.add_check(Check {
    position,
    finding,
    note,
    kinds,
    signature: signature_of(tx),
  }) catch objection {
    fail calls.invalid(objection.message)
  }

  db.responses.put(number, record)
}

// The reply stands, and hasn't been sent back. To be accepted it has to be a plan or a new change
// that this officer never worded, and each earlier acceptance has to leave out a tagged kind.
spec fn is_free_to_check(
  db: State,
  officer_id: Str,
  number: Int,
  unit_id: Str,
  position: Size,
  finding: Finding,
) -> Bool {
  db.lessons.row(number) is some(lesson)
    and db.responses.row(number) is some(record)
    and db.units.row(unit_id) is some(unit)
    and record.wordings.get(position) is some(wording)
    and lesson.withdrawal is none
    and not unit.is_retired
    and not record.is_sent_back(position)
    and if finding is :accepted {
      wording.answer.stance is not :dismissed
        and not wording.predates_checks
        and not record.had_hand_in(officer_id, position)
        and every earlier in record.checks {
          earlier.position != position
            or any kind in unit.tagged_kinds(lesson.tags) { not earlier.kinds.has(kind) }
        }
    }
}

// What one person can do about one unit's reply. `why_not` is for an officer who might expect to
// accept it, but is barred.
pub data CheckOptions {
  may_accept: Bool = false,
  may_send_back: Bool = false,
  why_not: Text? = none,
}

// This asks the same questions as `add`, so the page offers only what the server would allow.
pub fn options(
  db: State,
  viewer: Viewer,
  lesson: Lesson,
  record: Responses,
  unit_id: Str,
) -> CheckOptions {
  if not viewer.is_officer() or lesson.withdrawal is not none { return CheckOptions {} }
  (position, kinds) = access.current_reply(db, lesson, record, unit_id) catch _ {
    return CheckOptions {}
  }

  objection = record.objection_to_check(viewer.id, position, kinds, :accepted)
  CheckOptions {
    may_accept: objection is none,
    may_send_back: record.objection_to_check(viewer.id, position, kinds, :sent_back) is none,
    why_not: if objection is some(:own_reply) { objection?.message } else { none },
  }
}
