// Why the record refuses a verdict, a check or an adoption.
part of responses

pub table Objection | message: Str {
  // To more than one of those
  reworded          | "That reply has been reworded since you read it. Read it again first."
  sent_back         | "That reply has been sent back, so its unit has to reword it first."

  // To a verdict
  not_a_dismissal   | "That reply reports a change, so it needs no endorsement."
  is_a_plan         | "That reply is a plan, so it needs no endorsement."
  own_wording       | "You helped to write that reply, so another supervisor has to review it."
  swap              | "A supervisor who wrote this dismissal has endorsed yours for the same lesson, so you can't endorse theirs."
  unit_swap         | "That unit has endorsed your unit's dismissal of the same lesson, so nobody in your unit can endorse theirs."
  repeated          | "You've already given that verdict on this wording."

  // To an acceptance
  is_a_dismissal    | "A dismissal can't be accepted. It can only be sent back."
  predates_checks   | "That change was reported before there were checks, so it needs no acceptance."
  already_accepted  | "That wording has already been accepted."
  own_reply         | "You helped to write that reply, so another safety officer has to accept it."

  // To an adoption
  target_passed     | "That plan's target has passed, so it can't be adopted."
  looks_empty       | "That reply looks empty, so it can't be adopted."
}
