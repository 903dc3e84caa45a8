// Which checks the record allows, and adding one.
part of responses

// Returns why this officer may not give that finding, or none if they may.
pub fn Responses.objection_to_check(
  self,
  officer_id: Str,
  position: Size,
  kinds: [Text],
  finding: Finding,
) -> Objection? {
  wording = @wordings.get(position) else return :reworded
  if @current(wording.unit_id) != position { return :reworded }
  if @is_sent_back(position) { return :sent_back }
  if finding is :sent_back { return none }
  if wording.answer.stance is :dismissed { return :is_a_dismissal }
  if wording.answer.stance is :changed and wording.predates_checks { return :predates_checks }
  if @is_accepted(position, kinds) { return :already_accepted }
  if @had_hand_in(officer_id, position) { :own_reply } else { none }
}

pub fn Responses.add_check(edit self, added: Check) {
  claim @wordings == old @wordings and @reviews == old @reviews
  claim if succeeds { @checks == old @checks + [added] }
  claim if (old self).has_no_swap() { @has_no_swap() }
  claim if (old self).has_no_unit_swap() { @has_no_unit_swap() }

  Check { signature, position, kinds, finding, .. } = added
  if @objection_to_check(signature.officer_id, position, kinds, finding) is some(objection) {
    fail objection
  }

  @checks.push(added)
}
