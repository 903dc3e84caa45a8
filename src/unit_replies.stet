// The units' replies to a lesson, as one person may see them.
import time
import server/backend { Now, Request, User }
import server/members { Members }
import ../share/plant_time
import ../share/standing { Standing }
import ./access { Viewer }
import ./account { ShownSignature, shown_signature }
import ./adoptions { AdoptionOptions }
import ./checks { CheckOptions }
import ./comments { ShownComment }
import ./equipment
import ./lessons
import ./readings { Readers }
import ./records { Lesson, Unit }
import ./replies { ReviewOptions }
import ./responses { Answer, Finding, Origin, Responses, Verdict }
import ./state { database, State }
import ./units

// A review no longer stands once its reviewer has given a `next_verdict` on the same wording.
// `uncovered` names the unit's tagged equipment that an endorsement leaves out.
pub data ShownReview {
  reviewer: Text,
  verdict: Verdict,
  note: Text,
  reviewed_at: Moment,
  next_verdict: Verdict?,
  uncovered: List<Text>,
}

// `uncovered` names the unit's tagged equipment that an acceptance leaves out.
pub data ShownCheck {
  signature: ShownSignature,
  finding: Finding,
  note: Text,
  uncovered: List<Text>,
}

pub data ShownOrigin { writer: Text, unit_name: Text }

// `position` is the wording's place in the lesson's record, by which the page names it. If it has
// an `origin`, its author adopted it.
pub data ShownWording {
  key position: Size,
  answer: Answer,
  author: Text,
  written_at: Moment,
  origin: ShownOrigin?,
  reviews: List<ShownReview>,
  checks: List<ShownCheck>,
}

pub data ShownUnitEdit { signature: ShownSignature, taken_off: List<Text>, is_retirement: Bool }

pub data UnitReply {
  key unit_id: Text,
  code: Text,
  name: Text,
  is_own: Bool,
  is_retired: Bool,
  standing: Standing,
  tagged_equipment: List<Text>,
  tagged_ids: List<Text>,           // These are sorted, as a `subjects.Subject` needs.
  wordings: List<ShownWording>,     // The last of these is the current one.
  unit_edits: List<ShownUnitEdit>,  // oldest first
  may_write: Bool,
  review: ReviewOptions,
  checking: CheckOptions,
  adopting: AdoptionOptions,
  possible_endorsers: List<Text>?,  // This is none unless it's waiting for an endorsement.
  comments: List<ShownComment>,
  may_comment: Bool,
  readers: Readers?,
}

export query to_lesson(request: Request, user: User, now: Now, number: Int) -> List<UnitReply> {
  accounts = database.members()
  database.read(request, db => shown_to(user, db, accounts, plant_time.date_at(now), number))
}

// The viewer's own unit comes first. A retired unit is only listed if it had replied.
fn shown_to(
  user: User,
  db: State,
  accounts: Members,
  today: time.Date,
  number: Int,
) -> List<UnitReply> {
  claim succeeds == (access.belongs(db, user) and db.lessons.row(number) is not none)

  // Crew are sent their own unit's reply and no other.
  claim if succeeds and access.is_crew(db, user) {
    not result.is_empty() and every reply in result { db.works_in(user.id, reply.unit_id) }
  }

  claim if succeeds {
    every reply in result {
      are_own_words(db.responses_to(number), reply.unit_id, reply.wordings)
    }
  }

  claim if succeeds {
    every reply in result { are_credited(db, db.responses_to(number), reply.wordings) }
  }

  viewer = access.viewer(db, user)
  (lesson, record) = (lessons.find(db, number), db.responses_to(number))
  var listed = List<UnitReply>()
  all_units = units.all_units(db)
  for done, (id, unit) in all_units {
    invariant if listed.is_empty() {
      every (past_id, past) in all_units[..done] { past.is_retired or viewer.unit_id != past_id }
    }

    if viewer.may_read_reply(id) and (not unit.is_retired or record.current(id) is not none) {
      listed.push(describe(db, accounts, viewer, today, number, lesson, record, id, unit))
    }
  }

  listed.sorted_by(reply => not reply.is_own)
}

fn describe(
  db: State,
  accounts: Members,
  viewer: Viewer,
  today: time.Date,
  number: Int,
  lesson: Lesson,
  record: Responses,
  unit_id: Str,
  unit: Unit,
) -> UnitReply {
  is_active = lesson.withdrawal is none and not unit.is_retired
  kinds = unit.tagged_kinds(lesson.tags)
  standing = record.standing(unit_id, kinds)
  is_waiting = is_active and standing.needs_endorsement()
  UnitReply {
    unit_id,
    code: unit.code,
    name: unit.name,
    is_own: viewer.unit_id == unit_id,
    is_retired: unit.is_retired,
    standing,
    tagged_equipment: equipment.names(db, kinds),
    tagged_ids: kinds.sorted(),
    wordings: wordings_of(db, record, unit_id, kinds),
    unit_edits: db.edits_of(number, unit_id).map(it => ShownUnitEdit {
      signature: shown_signature(db, it.signature),
      taken_off: equipment.names(db, it.taken_off),
      is_retirement: it.is_retirement,
    }),
    may_write: is_active and access.may_reply(db, viewer.id, unit_id),
    review: replies.review_options(db, viewer.id, lesson, record, unit_id),
    checking: checks.options(db, viewer, lesson, record, unit_id),
    adopting: adoptions.options(db, viewer, lesson, record, unit_id, today),
    possible_endorsers: if is_waiting {
      replies.possible_endorsers(db, accounts, lesson, record, unit_id)
    } else {
      none
    },
    comments: comments.thread(db, viewer, number, unit_id),
    may_comment: lesson.withdrawal is none and viewer.may_hear_crew(unit_id),
    readers: if is_active { readings.readers(db, viewer, number, record, unit_id) } else { none },
  }
}

// Each wording is the unit's own, and has the position by which a reviewer will say what they read.
// The last is the current one.
spec fn are_own_words(record: Responses, unit_id: Str, shown: [ShownWording]) -> Bool {
  shown.last()?.position == record.current(unit_id) and every it in shown {
    record.wordings.get(it.position) is some(saved)
      and saved.unit_id == unit_id
      and saved.answer == it.answer
  }
}

// Each wording names its author and time. If it was adopted, and only then, it also names its
// writer and their unit.
spec fn are_credited(db: State, record: Responses, shown: [ShownWording]) -> Bool {
  opaque
  every it in shown {
    record.wordings.get(it.position) is some(saved)
      and it.author == (db.names.row(saved.author_id) else "")
      and it.written_at == saved.written_at
      and if saved.origin is some(origin) {
        it.origin is some(credit)
          and credit.writer == (db.names.row(origin.writer_id) else "")
          and db.units.row(origin.unit_id)?.name == credit.unit_name
      } else {
        it.origin is none
      }
  }
}

fn wordings_of(db: State, record: Responses, unit_id: Str, kinds: [Text]) -> List<ShownWording> {
  claim are_own_words(record, unit_id, result)
  claim are_credited(db, record, result)

  var shown = List<ShownWording>()
  for position, wording in record.wordings {
    if wording.unit_id != unit_id { continue }
    shown.push(ShownWording {
      position,
      answer: wording.answer,
      author: account.name_of(db, wording.author_id),
      written_at: wording.written_at,
      origin: wording.origin.map(it => shown_origin(db, it)),
      reviews: reviews_of(db, record, position, kinds),
      checks: checks_of(db, record, position, kinds),
    })
  }

  shown
}

fn shown_origin(db: State, origin: Origin) -> ShownOrigin {
  unit = db.units.get(origin.unit_id) else panic("no unit is ever removed")
  ShownOrigin { writer: account.name_of(db, origin.writer_id), unit_name: unit.name }
}

fn reviews_of(db: State, record: Responses, position: Int, kinds: [Text]) -> List<ShownReview> {
  var shown = List<ShownReview>()
  for index, review in record.reviews {
    if review.position != position { continue }
    left_out = if review.verdict is :endorsed { review.leaves_out(kinds) } else { [] }
    shown.push(ShownReview {
      reviewer: account.name_of(db, review.reviewer_id),
      verdict: review.verdict,
      note: review.note,
      reviewed_at: review.reviewed_at,
      next_verdict: record.next_verdict(index),
      uncovered: equipment.names(db, left_out),
    })
  }

  shown
}

fn checks_of(db: State, record: Responses, position: Int, kinds: [Text]) -> List<ShownCheck> {
  record.checks.filter(it => it.position == position).map(it => {
    left_out = if it.finding is :accepted { it.leaves_out(kinds) } else { [] }
    ShownCheck {
      signature: shown_signature(db, it.signature),
      finding: it.finding,
      note: it.note,
      uncovered: equipment.names(db, left_out),
    }
  })
}
