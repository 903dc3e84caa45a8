// Who may see and do what. Queries and mutations ask here, and don't test the user themselves.
import calls
import server/backend { User }
import server/private_rows { Private }
import ../share/roles { Role }
import ./records { Comment, Lesson }
import ./responses { Occasion, Responses }
import ./state { State, officer_rank }

// Someone who belongs to the plant. Only `viewer` makes one, so no export can skip that test.
pub check Viewer { pub readonly id: Text, role: Role, pub readonly unit_id: Text? }

pub fn role_of(db: State, user: User) -> Role {
  if user.role >= officer_rank { return :officer }
  post = db.active_post(user.id) else return :waiting
  if post.is_supervisor { :supervisor } else { :crew }
}

pub fn viewer(db: State, user: User) -> Viewer {
  claim succeeds == belongs(db, user)
  claim if succeeds { result.id == user.id and result.role is not :waiting }
  claim if succeeds { (result.role is :officer) == (user.role >= officer_rank) }
  claim if succeeds { (result.role is :crew) == is_crew(db, user) }
  claim if succeeds {
    every id: Text { (result.unit_id == id) == db.works_in(user.id, id) }
  }

  role = role_of(db, user)
  if role is :waiting {
    fail calls.forbidden("Ask the safety officer to add you to your unit.").with_code("waiting")
  }

  Viewer { id: user.id, role, unit_id: db.active_post(user.id)?.unit_id }
}

pub spec fn belongs(db: State, user: User) -> Bool {
  user.role >= officer_rank or db.is_at_work(user.id)
}

pub spec fn is_crew(db: State, user: User) -> Bool {
  user.role < officer_rank and db.posts.row(user.id)?.is_supervisor == false
}

pub fn Viewer.is_officer(self) -> Bool { @role is :officer }

pub fn Viewer.crew_unit(self) -> Text? {
  if @role is :crew { @unit_id } else { none }
}

// ## Replies

pub fn Viewer.may_read_reply(self, unit_id: Str) -> Bool {
  @role is not :crew or @unit_id == unit_id
}

pub fn may_reply(db: State, user_id: Str, unit_id: Str) -> Bool {
  db.supervised_unit(user_id) == unit_id
}

// Fails unless it's this user's place to review the unit's current wording.
// `Responses.objection_to_verdict` then says whether the lesson's own record allows their verdict.
pub fn occasion_to_review(
  db: State,
  user_id: Str,
  lesson: Lesson,
  record: Responses,
  unit_id: Str,
) -> Occasion {
  own_unit = db.supervised_unit(user_id)
    else fail calls.forbidden("Only a supervisor can review a dismissal.")
  if own_unit == unit_id {
    fail calls.forbidden("A supervisor of another unit has to review your unit's dismissal.")
  }

  (position, kinds) = current_reply(db, lesson, record, unit_id)
  if kinds.is_empty() {
    fail calls.invalid("That unit has none of the tagged equipment, so it needs no endorsement.")
  }

  Occasion { reviewer_id: user_id, from_unit: own_unit, position, kinds }
}

// Fails unless it's this user's place to adopt that other unit's reply for theirs, and returns the
// position of its current wording. `Responses.objection_to_adopting` then judges the wording.
pub fn wording_to_adopt(
  db: State,
  user_id: Str,
  lesson: Lesson,
  record: Responses,
  unit_id: Str,
  source_id: Str,
) -> Size {
  if not may_reply(db, user_id, unit_id) {
    fail calls.forbidden("Only a unit's own supervisor can adopt a reply for it.")
  }

  if source_id == unit_id {
    fail calls.forbidden("A unit can only adopt another unit's reply.")
  }

  current_reply(db, lesson, record, source_id).0
}

// Returns the position of the unit's current wording, and the tagged equipment that it has. Nobody
// may review, check or adopt a retired unit's reply.
pub fn current_reply(
  db: State,
  lesson: Lesson,
  record: Responses,
  unit_id: Str,
) -> (Size, List<Text>) {
  position = record.current(unit_id) else fail calls.not_found("That unit hasn't replied yet.")
  unit = db.units.get(unit_id) else fail calls.not_found("There's no such unit.")
  if unit.is_retired { fail calls.invalid("That unit has been retired.") }
  (position, unit.tagged_kinds(lesson.tags))
}

// ## Comments
// A crew speaks more freely if what it says stays between its unit and the safety officer.

pub fn Viewer.may_hear_crew(self, unit_id: Str) -> Bool { @role is :officer or @unit_id == unit_id }

// This is the only way to look inside a saved comment, whose owner is its unit.
pub fn read_comment(viewer: Viewer, stored: Private<Comment>) -> Comment? {
  claim (result is not none) == (viewer.role is :officer or viewer.unit_id == stored.owner)

  if not viewer.may_hear_crew(stored.owner) { return none }
  stored.read(private_rows.read_as(stored.owner))
}
