// These tests break each rule in `State.rules` on purpose. The mutations never do, so nothing else
// would notice if a rule were weakened or removed.

import time
import ./responses { Answer, Check, Finding, Origin, Plan, Review, Wording }

// Returns the rule that `user_id` would break by this edit, if any. Huda is the safety officer.
fn broken_by(user_id: Str, make_edit: fn(edit State)) -> Text? {
  broken_in(sample_state(), user_id, make_edit)
}

fn broken_in(before: State, user_id: Str, make_edit: fn(edit State)) -> Text? {
  rank = if user_id == "huda" { officer_rank } else { 0 }
  var after = copy before, tx = saved_state.fake_tx(user_id, Moment.epoch(), rank)
  make_edit(edit after)
  saved_state.run_rules(before, after, edit tx)
  tx.broken_rule.map(rule => "{rule.text()}")
}

// Faisal and Noura have each dismissed lesson 1, and Noura has endorsed Faisal's dismissal. Tariq
// dismissed it too, before his unit was retired.
fn sample_state() -> State {
  var db = State {}
  db.equipment.insert("pump", "Pump")
  db.lessons.insert(1, lesson_by("huda"))
  for (name, unit_id) in [
    ("faisal", "inlet"), ("majed", "inlet"), ("noura", "ngl"), ("khalid", "sulfur"),
    ("tariq", "flare"),
  ] {
    is_retired = unit_id == "flare"
    db.units.put(unit_id, Unit { code: "U", name: "Unit", equipment: ["pump"], is_retired })
    db.posts.insert(name, Post { unit_id, is_supervisor: true })
  }

  db.posts.insert("ali", Post { unit_id: "inlet", is_supervisor: false })
  force_wording(edit db, "faisal", "inlet")
  force_wording(edit db, "noura", "ngl")
  force_wording(edit db, "tariq", "flare")
  force_endorsement(edit db, "noura", 0)
  force_comment(edit db, "first", "ali")
  db
}

// These add to lesson 1's record without any of the usual checks.
fn force_wording(edit db: State, author_id: Str, unit_id: Str) {
  answer = Answer { stance: :dismissed, text: "Not here." }
  tamper(edit db, it => it.wordings.push(Wording {
    unit_id,
    author_id,
    answer,
    written_at: Moment.epoch(),
    predates_checks: false,
  }))
}

fn force_endorsement(edit db: State, reviewer_id: Str, position: Size) {
  review = Review {
    position,
    reviewer_id,
    verdict: :endorsed,
    note: "",
    reviewed_at: Moment.epoch(),
    from_unit: db.posts.get(reviewer_id)?.unit_id,
    kinds: ["pump"],
  }

  tamper(edit db, it => it.reviews.push(review))
}

fn force_check(edit db: State, officer_id: Str, position: Size, finding: Finding = :sent_back) {
  added = Check {
    position,
    finding,
    note: "I looked.",
    kinds: ["pump"],
    signature: signed_by(officer_id),
  }

  tamper(edit db, it => it.checks.push(added))
}

fn tamper(edit db: State, change: fn(edit Responses)) {
  var record = db.responses_to(1)
  change(edit record)
  db.responses.put(1, record)
}

fn lesson_by(author_id: Str) -> Lesson {
  day = time.date(Moment.epoch())
  report = records.Report {
    title: "Leak",
    story: "A seal failed.",
    advice: "Check seals.",
    severity: :minor,
    happened_on: day,
  }

  Lesson { report, tags: ["pump"], due: day, author_id, posted_at: Moment.epoch() }
}

fn signed_by(officer_id: Str) -> Signature { Signature { officer_id, signed_at: Moment.epoch() } }

test "only an officer sets someone else's name" {
  expect broken_by(each("ali", "huda"), db => db.names.put("ali", "Ali")) is none
  expect broken_by("omar", db => db.names.put("ali", "Ali"))
    == "only an officer sets someone else's name"
}

fn is_only_for_officers(make_edit: fn(edit State)) -> Bool {
  broken_by("huda", make_edit) is none
    and broken_by("faisal", make_edit) == "only an officer changes the plant"
}

test "only an officer changes the plant" {
  expect is_only_for_officers(db => db.equipment.put("pump", "Fan"))
  expect is_only_for_officers(db => db.units.put("new", Unit { code: "NEW", name: "New" }))
  expect is_only_for_officers(db => db.posts.put("faisal", Post {
    unit_id: "ngl",
    is_supervisor: true,
  }))
}

test "only an officer posts or edits a lesson, in their own name, and none is erased" {
  expect broken_by("huda", db => db.lessons.put(2, lesson_by("huda"))) is none
  expect broken_by("faisal", db => db.lessons.put(each(1, 2), lesson_by("faisal")))
    == "only an officer posts or edits a lesson"
  expect broken_by("huda", db => db.lessons.put(2, lesson_by("faisal")))
    == "nobody writes in someone else's name"
  expect broken_by("huda", db => db.lessons.remove(1)) == "no lesson is erased"
}

test "not even an officer erases a unit, or posts a lesson with no tags" {
  expect broken_by("huda", db => db.units.remove(each("sulfur", "flare"))) == "no unit is erased"
  expect broken_by("huda", db => db.lessons.put(2, Lesson { ..lesson_by("huda"), tags: [] }))
    == "a lesson has a tag"
}

test "an answered lesson keeps its account and its tags" {
  var edited = Lesson { ..lesson_by("huda"), corrections: [signed_by("huda")] }
  edited.tags.push("fan")
  expect broken_by("huda", db => db.lessons.put(1, edited)) is none
  if each(true, false) { edited.tags = ["fan"] } else { edited.report.story = "Nothing happened." }
  expect broken_by("huda", db => db.lessons.put(1, edited))
    == "an answered lesson keeps its account and its tags"
}

test "a correction or a withdrawal is signed by its officer, and no signature is altered or erased" {
  (huda, salem) = (signed_by("huda"), signed_by("salem"))
  (saved, later) =
    (Lesson { ..lesson_by("huda"), corrections: [salem] }, time.date(Moment.epoch() + 24h))
  var before = sample_state()
  before.lessons.put(1, saved)
  for fair in [
    Lesson { ..saved, due: later, corrections: [salem, huda] },
    Lesson { ..saved, withdrawal: "Posted twice.", withdrawn_by: huda },
  ] {
    expect broken_in(before, "huda", db => db.lessons.put(1, fair)) is none
  }

  (number, forged) = each(
    (1, Lesson { ..saved, due: later }),
    (1, Lesson { ..saved, tags: ["pump", "fan"] }),
    (1, Lesson { ..saved, due: later, corrections: [salem, salem] }),
    (1, Lesson { ..saved, due: later, corrections: [huda] }),
    (1, Lesson { ..saved, corrections: [salem, huda] }),
    (1, Lesson { ..saved, corrections: [] }),
    (1, Lesson { ..saved, withdrawal: "Posted twice." }),
    (1, Lesson { ..saved, withdrawal: "Posted twice.", withdrawn_by: salem }),
    (1, Lesson { ..saved, withdrawn_by: huda }),
    (2, saved),
  )
  expect broken_in(before, "huda", db => db.lessons.put(number, forged))
    == "a lesson says who corrected or withdrew it"
}

fn retire_inlet(edit db: State, lines: [UnitEdit]) {
  db.units.put("inlet", Unit { code: "U", name: "Unit", equipment: ["pump"], is_retired: true })
  if not lines.is_empty() { db.unit_edits.put((1, "inlet"), lines) }
}

test "a reply gets a true line for an edit of its unit, and no line is altered or erased" {
  earlier = UnitEdit { signature: signed_by("salem"), taken_off: ["pump"], is_retirement: false }
  line = UnitEdit { signature: signed_by("huda"), taken_off: [], is_retirement: true }
  var before = sample_state()
  before.unit_edits.put((1, "inlet"), [earlier])
  expect broken_in(before, "huda", db => retire_inlet(edit db, [earlier, line])) is none
  expect broken_in(before, "huda", db => retire_inlet(edit db, []))
    == "a reply says who retired its unit or took equipment off it"

  rule = "a reply says only what an officer did to its unit, and keeps it"
  for forged in [
    UnitEdit { ..line, signature: signed_by("salem") },
    UnitEdit { ..line, taken_off: ["pump"] },
  ] {
    expect broken_in(before, "huda", db => retire_inlet(edit db, [earlier, forged])) == rule
  }

  expect broken_in(before, "huda", db => retire_inlet(edit db, [line])) == rule
  expect broken_in(before, "huda", db => db.unit_edits.remove((1, "inlet"))) == rule
  expect broken_in(before, "huda", db => db.unit_edits.put((1, "ngl"), [line])) == rule
  expect broken_in(after_withdrawal(), "huda", db => retire_inlet(edit db, [line])) == rule
}

test "no wording, review or check is altered or erased" {
  rule = "no wording, review or check is altered or erased"
  expect broken_in(after_sending_back(), "huda", db => tamper(edit db, it => it.checks.clear()))
    == rule
  expect broken_in(
    after_sending_back(),
    "huda",
    db => tamper(edit db, it => it.checks[0].note = "New."),
  ) == rule
  expect broken_by("huda", db => db.responses.remove(1)) == rule
  expect broken_by("noura", db => tamper(edit db, it => it.reviews.clear())) == rule
  expect broken_by("faisal", db => tamper(edit db, it => it.wordings[0].answer.text = "New."))
    == rule
}

test "only a unit's supervisor replies for it, in their own name" {
  rule = "only a unit's supervisor replies for it"
  expect broken_by("majed", db => force_wording(edit db, "majed", "inlet")) is none
  expect broken_by("majed", db => force_wording(edit db, "faisal", "inlet")) == rule
  outsider = each("noura", "ali", "huda")
  expect broken_by(outsider, db => force_wording(edit db, outsider, "inlet")) == rule
}

// Every wording in the sample has the same words.
fn force_adoption(edit db: State, writer_id: Str, unit_id: Str, helper_ids: List<Text> = []) {
  force_wording(edit db, "khalid", "sulfur")
  origin = Origin { writer_id, unit_id, hand_ids: helper_ids + [Text(writer_id)] }
  tamper(edit db, it => it.wordings[it.wordings.size - 1].origin = origin)
}

test "an adopted wording has the words and the writer of another unit's current wording" {
  rule = "an adopted wording copies a current reply, and names its writer"
  expect broken_by("khalid", db => force_adoption(edit db, "noura", "ngl")) is none
  for (writer_id, unit_id) in [("majed", "inlet"), ("noura", "inlet"), ("tariq", "flare")] {
    expect broken_by("khalid", db => force_adoption(edit db, writer_id, unit_id)) == rule
  }

  expect rule == broken_by("khalid", db => {
    force_adoption(edit db, "noura", "ngl")
    tamper(edit db, it => it.wordings[3].answer.text = "Nor here.")
  })

  expect broken_in(after_sending_back(), "khalid", db => force_adoption(edit db, "noura", "ngl"))
    == rule

  // Faisal's wording is no longer current, but he had a hand in Majed's.
  var before = sample_state()
  force_wording(edit before, "majed", "inlet")
  force_wording(edit before, "khalid", "sulfur")
  expect broken_in(before, "khalid", db => force_adoption(edit db, "majed", "inlet", ["faisal"]))
    is none
  for (writer_id, unit_id) in [("faisal", "inlet"), ("majed", "inlet"), ("khalid", "sulfur")] {
    expect broken_in(before, "khalid", db => force_adoption(edit db, writer_id, unit_id)) == rule
  }
}

test "a copy of a copy names the first writer, and a rewording of one keeps their hand in it" {
  rule = "an adopted wording copies a current reply, and names its writer"
  var before = sample_state()
  first = Origin { writer_id: "tariq", unit_id: "flare", hand_ids: ["tariq"] }
  tamper(edit before, it => it.wordings[1].origin = first)
  expect broken_in(before, "khalid", db => force_adoption(edit db, "tariq", "flare")) is none
  expect broken_in(before, "khalid", db => force_adoption(edit db, "noura", "ngl", ["tariq"]))
    == rule

  force_wording(edit before, "noura", "ngl")
  expect broken_in(before, "khalid", db => force_adoption(edit db, "noura", "ngl", ["tariq"]))
    is none
  expect broken_in(before, "khalid", db => force_adoption(edit db, "noura", "ngl")) == rule
}

test "a review comes from a second supervisor, in their own name" {
  rule = "a review comes from a second supervisor"
  expect broken_by("khalid", db => force_endorsement(edit db, "khalid", 1)) is none
  expect broken_by("noura", db => force_endorsement(edit db, "khalid", 1)) == rule
  (outsider, position) = each(("majed", 0), ("ali", 1), ("huda", 1))
  expect broken_by(outsider, db => force_endorsement(edit db, outsider, position)) == rule
}

fn is_review_refused(before: State, position: Size) -> Bool {
  broken_in(before, "khalid", db => force_endorsement(edit db, "khalid", position))
    == "a review is of a current dismissal that needs one"
}

test "a review is of the current wording" {
  expect broken_in(after_rewording(), "khalid", db => force_endorsement(edit db, "khalid", 3))
    is none
  expect is_review_refused(after_rewording(), 0)
}

test "a review is of a dismissal, from a unit in service that has the tagged equipment" {
  var with_change = sample_state(), without_pump = sample_state()
  tamper(edit with_change, it => it.wordings[1].answer.stance = :changed)
  without_pump.units.put("ngl", Unit { code: "U", name: "Unit", equipment: ["fan"] })
  expect is_review_refused(with_change, 1)
  expect is_review_refused(without_pump, 1)
  expect is_review_refused(sample_state(), 2)
}

test "a review is of just the tagged equipment that the unit has" {
  var before = sample_state()
  before.lessons.put(1, Lesson { ..lesson_by("huda"), tags: ["pump", "fan"] })
  expect broken_in(before, "khalid", db => force_endorsement(edit db, "khalid", 1)) is none
  expect "a review is of the tagged equipment that the unit has"
    == broken_in(before, "khalid", db => {
      force_endorsement(edit db, "khalid", 1)
      tamper(edit db, it => it.reviews[1].kinds = match each(0..3) {
        0 => none
        1 => []
        else => ["pump", "fan"]
      })
    })
}

// Noura's dismissal has been sent back.
fn after_sending_back() -> State {
  var db = sample_state()
  force_check(edit db, "huda", 1)
  db
}

test "a check comes from an officer, in their own name" {
  expect broken_by("huda", db => force_check(edit db, "huda", 1)) is none
  (user_id, signer) = each(("huda", "salem"), ("khalid", "khalid"), ("khalid", "huda"))
  expect broken_by(user_id, db => force_check(edit db, signer, 1))
    == "a check is signed by the officer who gave it"
}

test "a check is of the current wording and the tagged equipment of a unit in service" {
  rule = "a check is of a unit's current wording and equipment"
  expect broken_in(after_rewording(), "huda", db => force_check(edit db, "huda", each(0, 2)))
    == rule
  expect rule == broken_by("huda", db => {
    force_check(edit db, "huda", 1)
    tamper(edit db, it => it.checks[0].kinds.push("fan"))
  })
}

test "no officer accepts a dismissal, or a reply that they've ever worded" {
  rule = "no officer accepts a dismissal, or a reply that they've worded"
  var before = after_rewording()
  expect broken_in(before, "huda", db => force_check(edit db, "huda", 3, :accepted)) == rule
  tamper(edit before, it => it.wordings[3].answer.stance = :changed)
  expect broken_in(before, "huda", db => force_check(edit db, "huda", 3, :accepted)) is none
  tamper(edit before, it => it.wordings[each(0, 3)].author_id = "huda")
  expect broken_in(before, "huda", db => force_check(edit db, "huda", 3, :accepted)) == rule
  expect broken_in(before, "huda", db => force_check(edit db, "huda", 3, :sent_back)) is none
}

// Another rule would be the first to refuse each of these, so this asks the rule itself.
test "a deadline stays through a rewording, and moves with a check or a due date" {
  plan = Plan { meanwhile: "A lock.", responsible: "Omar", target: time.date(Moment.epoch() + 24h) }
  var planned = sample_state()
  tamper(edit planned, it => it.wordings[0].answer.stance = :planned(plan))
  var agreed = copy planned
  force_check(edit agreed, "huda", 0, :accepted)
  var reworded = copy agreed, postponed = copy agreed
  force_wording(edit reworded, "faisal", "inlet")
  postponed.lessons.put(1, Lesson { ..lesson_by("huda"), due: plan.target })
  expect rules.deadlines_stay(agreed, reworded)
  expect not rules.deadlines_stay(planned, agreed) and not rules.deadlines_stay(agreed, postponed)
}

test "no new wording passes for one from before checks" {
  expect "no new wording passes for one from before checks" == broken_by("majed", db => {
    force_wording(edit db, "majed", "inlet")
    tamper(edit db, it => it.wordings[3].predates_checks = true)
  })
}

test "a wording that was sent back takes no more checks or reviews" {
  expect is_review_refused(after_sending_back(), 1)
  expect broken_in(after_sending_back(), "huda", db => force_check(edit db, "huda", 1))
    == "a check is of a unit's current wording and equipment"
}

test "the supervisor of a retired unit neither replies nor reviews" {
  expect broken_by("tariq", db => force_wording(edit db, "tariq", "flare"))
    == "only a unit's supervisor replies for it"
  expect broken_by("tariq", db => force_endorsement(edit db, "tariq", 1))
    == "a review comes from a second supervisor"
}

test "two supervisors never endorse each other" {
  expect broken_by("faisal", db => force_endorsement(edit db, "faisal", 1))
    == "two supervisors never endorse each other"
}

test "two units never endorse each other, and a review can't hide which unit it's from" {
  expect broken_by("majed", db => force_endorsement(edit db, "majed", 1))
    == "two units never endorse each other"
  expect "a review comes from a second supervisor" == broken_by("majed", db => {
    force_endorsement(edit db, "majed", 1)
    tamper(edit db, it => it.reviews[1].from_unit = each(none, some("sulfur")))
  })
}

fn force_comment(
  edit db: State,
  id: Str,
  author_id: Str,
  filed_under: Str = "inlet",
  position: Size = 0,
  text: Str = "Really?",
) {
  comment = Comment { position, author_id, text, written_at: Moment.epoch() }
  db.comments.put((1, filed_under, id), Private("inlet", comment))
}

test "people comment in their own unit and their own name, and no comment is altered or erased" {
  insider = each("ali", "faisal", "huda")
  expect broken_by(insider, db => force_comment(edit db, "new", insider)) is none
  expect broken_by("noura", db => force_comment(edit db, "new", "noura"))
    == "people comment in their own unit"
  expect broken_by("faisal", db => force_comment(edit db, "new", "ali"))
    == "nobody writes in someone else's name"
  expect broken_by(insider, db => db.comments.remove((1, "inlet", "first")))
    == "no comment is altered or erased"
}

test "a comment's owner, its key and its wording all name the same unit" {
  author = each("ali", "huda")
  expect broken_by(author, db => force_comment(edit db, "new", author, filed_under: "ngl"))
    == "a comment is filed under the unit that owns it"
  expect broken_by(author, db => force_comment(edit db, "new", author, position: each(1, 99)))
    == "a comment is on a wording of its own unit"
}

test "only a unit's crew mark its reply as read, and only its current wording" {
  rule = "crew mark only their own current wording as read"
  expect broken_by("faisal", db => db.readings.put((1, "faisal"), 0)) == rule
  expect broken_by("ali", db => db.readings.put((1, "ali"), each(1, 99))) == rule
  expect broken_in(after_rewording(), "ali", db => db.readings.put((1, "ali"), 0)) == rule
}

// Inlet's reply is then at position 3.
fn after_rewording() -> State {
  var db = sample_state()
  force_wording(edit db, "faisal", "inlet")
  db
}

test "nobody marks a reply as read for someone else" {
  expect broken_by("ali", db => db.readings.put((1, "ali"), 0)) is none
  expect broken_by(each("faisal", "huda"), db => db.readings.put((1, "ali"), 0))
    == "nobody writes in someone else's name"
}

fn after_withdrawal() -> State {
  var db = sample_state()
  db.lessons.put(1, Lesson { ..lesson_by("huda"), withdrawal: "Posted twice." })
  db
}

test "a withdrawn lesson can't be put back, or given another reason" {
  withdrawal = each(none, some("A mistake."))
  edited = Lesson {
    ..lesson_by("huda"),
    withdrawal,
    withdrawn_by: withdrawal.map(_ => signed_by("huda")),
  }

  expect broken_by("huda", db => db.lessons.put(1, edited)) is none
  expect broken_in(after_withdrawal(), "huda", db => db.lessons.put(1, edited))
    == "a withdrawn lesson stays as it is"
}

test "a withdrawn or missing lesson takes no reply, review, check, comment or reading" {
  rule = "nothing is added to a withdrawn or missing lesson"
  var before = after_withdrawal()
  if each(true, false) { before.lessons.remove(1) }
  expect broken_in(before, "khalid", db => force_wording(edit db, "khalid", "sulfur")) == rule
  expect broken_in(before, "khalid", db => force_endorsement(edit db, "khalid", 1)) == rule
  expect broken_in(before, "huda", db => force_check(edit db, "huda", 1)) == rule
  expect broken_in(before, "ali", db => force_comment(edit db, "new", "ali")) == rule
  expect broken_in(before, "ali", db => db.readings.put((1, "ali"), 0)) == rule
}

test "nothing that has to be filled in looks empty" {
  (text, broken) =
    each(("\u{200f}لا", none), ("\u{200f}", some("nothing that has to be filled in looks empty")))

  expect broken_by("huda", db => db.names.put("ali", text)) == broken
  expect broken_by("huda", db => db.equipment.put("fan", text)) == broken
  expect broken_by("huda", db => db.units.put("new", Unit { code: text, name: "New" })) == broken
  expect broken_by("huda", db => db.units.put("new", Unit { code: "NEW", name: text })) == broken
  expect broken_by("ali", db => force_comment(edit db, "new", "ali", text: text)) == broken

  var lessons = List.filled(4, lesson_by("huda"))
  lessons[0].report.title = text
  lessons[1].report.story = text
  lessons[2].report.advice = text
  lessons[3].withdrawal = text
  for lesson in lessons {
    expect broken_by("huda", db => db.lessons.put(2, lesson)) == broken
  }

  expect broken == broken_by("khalid", db => {
    force_wording(edit db, "khalid", "sulfur")
    tamper(edit db, it => it.wordings[3].answer.text = text)
  })

  expect broken == broken_by("khalid", db => {
    force_endorsement(edit db, "khalid", 1)
    tamper(edit db, it => it.reviews[1].verdict = :challenged)
    tamper(edit db, it => it.reviews[1].note = text)
  })

  plan = Plan { meanwhile: "A lock.", responsible: "Omar", target: time.date(Moment.epoch()) }
  for planned in [Plan { ..plan, meanwhile: text }, Plan { ..plan, responsible: text }] {
    expect broken == broken_by("khalid", db => {
      force_wording(edit db, "khalid", "sulfur")
      tamper(edit db, it => it.wordings[3].answer.stance = :planned(planned))
    })
  }

  expect broken == broken_by("huda", db => {
    force_check(edit db, "huda", 1)
    tamper(edit db, it => it.checks[0].note = text)
  })
}
