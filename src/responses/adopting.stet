// Which wordings may be adopted. credit.stet says whom the copy names.
part of responses

// Returns why no unit may adopt the words at `position`, or none if one may.
pub fn Responses.objection_to_adopting(self, position: Size, today: time.Date) -> Objection? {
  wording = @wordings.get(position) else return :reworded
  if @is_sent_back(position) { return :sent_back }
  if wording.answer.plan() is some(plan) and plan.target < today { return :target_passed }

  // An earlier release could save such a wording, but no new one may look empty.
  if wording.answer.is_filled_in() { none } else { :looks_empty }
}

fn Answer.is_filled_in(self) -> Bool {
  :planned(plan) = @stance else return says_something(@text)
  says_something(@text) and says_something(plan.meanwhile) and says_something(plan.responsible)
}
