// These tests break each rule in `State.rules` on purpose. The mutations never do, so nothing else
// would notice if a rule were weakened or removed.

import time

// Returns the rule that `user_id` would break by this edit, if any. Huda is the safety officer.
fn broken_by(user_id: Str, make_edit: fn(edit State)) -> Text? {
  before = sample_state()
  rank = if user_id == "huda" { officer_rank } else { 0 }
  var after = copy before, tx = saved_state.fake_tx(user_id, Moment.epoch(), rank)
  make_edit(edit after)
  saved_state.run_rules(before, after, edit tx)
  tx.broken_rule.map(rule => "{rule.text()}")
}

fn sample_state() -> State {
  var db = State {}
  db.equipment.insert("pump", "Pump")
  db.lessons.insert(1, lesson_by("huda"))
  db
}

fn lesson_by(author_id: Str) -> Lesson {
  day = time.date(Moment.epoch())
  report = records.Report {
    title: "Leak",
    story: "A seal failed.",
    advice: "Check seals.",
    severity: :minor,
    happened_on: day,
  }

  Lesson { report, tags: ["pump"], due: day, author_id, posted_at: Moment.epoch() }
}

test "only an officer sets someone else's name" {
  expect broken_by(each("ali", "huda"), db => db.names.put("ali", "Ali")) is none
  expect broken_by("omar", db => db.names.put("ali", "Ali"))
    == "only an officer sets someone else's name"
}

fn is_only_for_officers(make_edit: fn(edit State)) -> Bool {
  broken_by("huda", make_edit) is none
    and broken_by("faisal", make_edit) == "only an officer changes the plant"
}

test "only an officer changes the plant" {
  expect is_only_for_officers(db => db.equipment.put("pump", "Fan"))
  expect is_only_for_officers(db => db.units.put("new", Unit { code: "NEW", name: "New" }))
  expect is_only_for_officers(db => db.posts.put("faisal", Post {
    unit_id: "ngl",
    is_supervisor: true,
  }))
}

test "only an officer posts or edits a lesson, in their own name, and none is erased" {
  expect broken_by("huda", db => db.lessons.put(2, lesson_by("huda"))) is none
  expect broken_by("faisal", db => db.lessons.put(each(1, 2), lesson_by("faisal")))
    == "only an officer posts or edits a lesson"
  expect broken_by("huda", db => db.lessons.put(2, lesson_by("faisal")))
    == "nobody writes in someone else's name"
  expect broken_by("huda", db => db.lessons.remove(1)) == "no lesson is erased"
}
