// Whose words a wording has: who had a hand in it, and whom an adopted copy names.
part of responses

// A wording belongs to its author, and to whoever wrote an earlier one for the same unit. If any of
// those was adopted, it also belongs to whoever had a hand in the original.
pub fn Responses.had_hand_in(self, person_id: Str, position: Size) -> Bool {
  // The rules and the code both call this, so only this claim would notice a mistake in it.
  claim result
    == (position < @wordings.size and any i in 0..=position {
      @wordings[i].unit_id == @wordings[position].unit_id
        and (@wordings[i].author_id == person_id
          or (@wordings[i].origin is some(origin) and origin.hand_ids.has(person_id)))
    })

  wording = @wordings.get(position) else return false
  @wordings[..position + 1].any(it => it.unit_id == wording.unit_id and it.is_by(person_id))
}

fn Wording.is_by(self, person_id: Str) -> Bool {
  @author_id == person_id or (@origin is some(origin) and origin.hand_ids.has(person_id))
}

// Returns the credit that goes with the words at `position`, which stays with their first writer.
pub fn Responses.origin_of(self, position: Size) -> Origin {
  require position < @wordings.size

  claim if @wordings[position].origin is some(first) {
    result == first
  } else {
    result.writer_id == @wordings[position].author_id
      and result.unit_id == @wordings[position].unit_id
      and every id: Text { result.hand_ids.has(id) == @had_hand_in(id, position) }
  }

  Wording { author_id, unit_id, origin, .. } = @wordings[position]
  origin else Origin { writer_id: author_id, unit_id, hand_ids: @hands_in(position) }
}

// Each is listed once, however often the words have gone back and forth between units.
fn Responses.hands_in(self, position: Size) -> List<Text> {
  require position < @wordings.size
  claim every id: Text { result.has(id) == @had_hand_in(id, position) }
  claim result.has(@wordings[position].author_id)

  // The loop would add the author anyway. But an Origin has to list its writer, and a release of
  // the page can only prove that from the short claim above, and from starting with them.
  var hand_ids: List<Text> = [@wordings[position].author_id]
  for wording in @wordings[..position + 1] {
    if wording.unit_id != @wordings[position].unit_id { continue }
    for id in (wording.origin?.hand_ids else []) + [wording.author_id] {
      if not hand_ids.has(id) { hand_ids.push(id) }
    }
  }

  hand_ids
}

// ## Harms

// A harm that adoption makes possible: someone's words are adopted by another unit, and they then
// pass for a peer or an officer who had no hand in its reply.
pub proof fn no_writer_passes_for_a_stranger(responses: Responses, adopted: Size, later: Size) {
  require adopted <= later < responses.wordings.size
  require responses.wordings[adopted].unit_id == responses.wordings[later].unit_id
  claim if responses.wordings[adopted].origin is some(origin) {
    responses.had_hand_in(origin.writer_id, later)
  }
}
