// The target that an officer has agreed for a unit, which takes the place of the lesson's due date.
part of responses

// Returns the target of the unit's latest accepted plan that hasn't been sent back. It doesn't
// matter whether that's still its wording, or what equipment the acceptance covers.
pub fn Responses.agreed_target(self, unit_id: Str) -> time.Date? {
  // The rules and the code both call this.
  claim is_agreed_target(self, unit_id, result)

  for position, wording in reverse @wordings {
    if wording.unit_id == unit_id
        and wording.answer.stance is :planned(plan)
        and @is_accepted(position, [])
        and not @is_sent_back(position) {
      return plan.target
    }
  }

  none
}

// The owner's rule, which shares no helper with the code above.
pub spec fn is_agreed_target(responses: Responses, unit_id: Str, target: time.Date?) -> Bool {
  count = responses.wordings.size
  if target is none {
    return every w in 0..count { not is_agreed_plan(responses, unit_id, w) }
  }

  any w in 0..count {
    is_agreed_plan(responses, unit_id, w)
      and responses.wordings[w].answer.stance is :planned(plan)
      and target == plan.target
      and every later in w + 1..count { not is_agreed_plan(responses, unit_id, later) }
  }
}

spec fn is_agreed_plan(responses: Responses, unit_id: Str, position: Int) -> Bool {
  responses.wordings.get(position) is some(wording)
    and wording.unit_id == unit_id
    and wording.answer.stance is :planned(_)
    and any it in responses.checks { it.position == position and it.finding is :accepted }
    and every it in responses.checks { it.position != position or it.finding is not :sent_back }
}
