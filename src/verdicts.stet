// A supervisor's verdict on another unit's dismissal, and who can still give one.
//
// Unlike checks.stet, this is a part of replies.stet and not a module of its own. A call's address
// comes from its module, and this one has to stay at /_calls/replies/review.
part of replies

export mutation review(
  user: User,
  edit db: State,
  edit tx: Tx,
  number: Int,
  unit_id: Text,
  seen: Seen<Subject>,
  verdict: Verdict,
  note: Note,
) {
  // It adds just the verdict that was given, on the wording and the equipment that were seen, in
  // the lesson and the unit that were named.
  spec was = (old db).responses_to(number)
  spec position = seen.value.position
  spec kinds = subjects.tagged_kinds(old db, number, unit_id)
  spec is_as_seen = kinds is some(it) and it.sorted() == seen.value.kinds
  claim db.responses.differs_only_at(old db.responses, number)
  claim db.responses_to(number).wordings == was.wordings
    and db.responses_to(number).checks == was.checks
  claim if succeeds { was.is_current(unit_id, position) and is_as_seen }
  claim if succeeds {
    was.wordings[position].answer.stance is :dismissed and not was.is_sent_back(position)
  }

  claim if succeeds {
    db.lessons.row(number) is some(lesson)
      and db.units.row(unit_id) is some(unit)
      and not unit.is_retired
      and unit.has_any(lesson.tags)
  }

  claim if succeeds {
    (reviewer_id, from_unit, reviewed_at) = (tx.user_id, db.supervised_unit(tx.user_id), tx.now)
    added = Review { position, reviewer_id, verdict, note, reviewed_at, from_unit, kinds }
    db.responses_to(number).reviews == was.reviews + [added]
  }

  // The rules aren't kept by refusing everything.
  claim if verdict is :endorsed
      and user.id == tx.user_id
      and is_as_seen
      and is_free_to_endorse(old db, user.id, number, unit_id, position) {
    succeeds
  }

  _ = access.viewer(db, user)
  lesson = lessons.find_active(db, number)
  var record = db.responses_to(number)
  occasion = access.occasion_to_review(db, tx.user_id, lesson, record, unit_id)
  subjects.check_as_seen(seen, occasion.position, occasion.kinds)
  if verdict is :challenged and not says_something(note) {
    fail calls.invalid("Say why you disagree.", field: "note")
  }

  record.add_review(occasion, verdict, note, tx.now) catch objection {
    fail calls.invalid(objection.message)
  }

  db.responses.put(number, record)
}

// The dismissal needs an endorsement, and this peer has yet to review it with all of the unit's
// tagged equipment. Nobody who had a hand in it has endorsed one of theirs, and its unit hasn't
// endorsed their unit.
spec fn is_free_to_endorse(
  db: State,
  peer_id: Str,
  number: Int,
  unit_id: Str,
  position: Size,
) -> Bool {
  db.lessons.row(number) is some(lesson)
    and db.responses.row(number) is some(record)
    and db.units.row(unit_id) is some(unit)
    and db.posts.row(peer_id) is some(post)
    and lesson.withdrawal is none
    and not unit.is_retired
    and unit.has_any(lesson.tags)
    and db.supervises(peer_id, post.unit_id)
    and post.unit_id != unit_id
    and record.is_current(unit_id, position)
    and record.wordings[position].answer.stance is :dismissed
    and not record.is_sent_back(position)
    and not record.had_hand_in(peer_id, position)
    and record.has_yet_to_review(peer_id, position, unit.tagged_kinds(lesson.tags))
    and every earlier in record.reviews {
      if earlier.verdict is :endorsed and record.had_hand_in(earlier.reviewer_id, position) {
        not record.had_hand_in(peer_id, earlier.position)
      }
        and if earlier.verdict is :endorsed and earlier.from_unit == unit_id {
          record.wordings[earlier.position].unit_id != post.unit_id
        }
    }
}

// What one person can do about one unit's reply. `why_not` is for a peer who might expect to
// endorse it, but is barred.
pub data ReviewOptions {
  may_endorse: Bool = false,
  may_challenge: Bool = false,
  has_endorsed: Bool = false,
  why_not: Text? = none,
}

// This asks the same questions as `review`, so the page offers only what the server would allow.
pub fn review_options(
  db: State,
  user_id: Str,
  lesson: Lesson,
  record: Responses,
  unit_id: Str,
) -> ReviewOptions {
  if lesson.withdrawal is not none { return ReviewOptions {} }
  occasion = access.occasion_to_review(db, user_id, lesson, record, unit_id) catch _ {
    return ReviewOptions {}
  }

  objection = record.objection_to_verdict(occasion, :endorsed)
  ReviewOptions {
    may_endorse: objection is none,
    may_challenge: record.objection_to_verdict(occasion, :challenged) is none,
    has_endorsed: record.latest_review(user_id, occasion.position)?.verdict == :endorsed,
    why_not: if objection is some(:swap | :unit_swap | :own_wording) {
      objection?.message
    } else {
      none
    },
  }
}

// Returns the names of the supervisors who may endorse the unit's current wording.
pub fn possible_endorsers(
  db: State,
  accounts: Members,
  lesson: Lesson,
  record: Responses,
  unit_id: Str,
) -> List<Text> {
  units.in_service(db)
    .flat_map(((id, _)) => units.supervisor_ids(db, id))
    .filter(peer_id => account.has_accepted(accounts, peer_id))
    .filter(peer_id => review_options(db, peer_id, lesson, record, unit_id).may_endorse)
    .map(peer_id => account.name_of(db, peer_id))
}
