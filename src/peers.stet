// Who can still review a dismissal. This asks the same questions as `replies.review`, so the page
// offers only what the server would allow.
import server/members { Members }
import ./access
import ./account
import ./records { Lesson }
import ./responses { Responses }
import ./state { State }
import ./units

// What one person can do about one unit's reply. `why_not` is for a peer who might expect to
// endorse it, but is barred.
pub data ReviewOptions {
  may_endorse: Bool = false,
  may_challenge: Bool = false,
  has_endorsed: Bool = false,
  why_not: Text? = none,
}

pub fn options(
  db: State,
  user_id: Str,
  lesson: Lesson,
  record: Responses,
  unit_id: Str,
) -> ReviewOptions {
  if lesson.withdrawal is not none { return ReviewOptions {} }
  occasion = access.occasion_to_review(db, user_id, lesson, record, unit_id) catch _ {
    return ReviewOptions {}
  }

  objection = record.objection(occasion, :endorsed)
  ReviewOptions {
    may_endorse: objection is none,
    may_challenge: record.objection(occasion, :challenged) is none,
    has_endorsed: record.latest_review(user_id, occasion.position)?.verdict == :endorsed,
    why_not: if objection is some(:swap | :unit_swap | :own_wording) {
      objection?.message
    } else {
      none
    },
  }
}

// Returns the names of the supervisors who may endorse the unit's current wording.
pub fn possible_endorsers(
  db: State,
  accounts: Members,
  lesson: Lesson,
  record: Responses,
  unit_id: Str,
) -> List<Text> {
  units.in_service(db)
    .flat_map(((id, _)) => units.supervisor_ids(db, id))
    .filter(peer_id => account.has_accepted(accounts, peer_id))
    .filter(peer_id => options(db, peer_id, lesson, record, unit_id).may_endorse)
    .map(peer_id => account.name_of(db, peer_id))
}
