// Posting a lesson, correcting it and withdrawing it.
import calls { Edit, Seen }
import time
import server/backend { Staff, Tx, User }
import ../share/plant_time
import ../share/severity { Severity }
import ./access
import ./account { ShownSignature, shown_signature }
import ./equipment
import ./records { Lesson, Passage, Remark, Report, Title }
import ./state { State, signature_of }
import ./texts { check_filled_in }

// What an officer types about a lesson.
pub data LessonDetails {
  title: Title,
  story: Passage,
  advice: Passage,
  severity: Severity = :serious,
  happened_on: time.Date,
  tags: List<Text> = [],
  due: time.Date,
}

pub fn details_of(lesson: Lesson) -> LessonDetails {
  Report { title, story, advice, severity, happened_on } = lesson.report
  LessonDetails { title, story, advice, severity, happened_on, tags: lesson.tags, due: lesson.due }
}

// The lesson hasn't been withdrawn, and has just these details.
pub spec fn is_active_as(db: State, number: Int, details: LessonDetails) -> Bool {
  LessonDetails { title, story, advice, severity, happened_on, tags, due } = details
  db.lessons.row(number) is some(lesson)
    and lesson.withdrawal is none
    and lesson.report == Report { title, story, advice, severity, happened_on }
    and lesson.tags == tags
    and lesson.due == due
}

fn LessonDetails.report(self) -> Report {
  LessonDetails { title, story, advice, severity, happened_on, .. } = self
  Report { title, story, advice, severity, happened_on }
}

// A lesson as everyone in the plant reads it.
pub data Bulletin {
  number: Int,
  details: LessonDetails,
  tag_names: List<Text>,
  author: Text,
  posted_at: Moment,
  corrections: List<ShownSignature>,  // oldest first
  withdrawal: Text?,
  withdrawn_by: ShownSignature?,
  has_replies: Bool,
  may_edit: Bool,
}

pub fn find(db: State, number: Int) -> Lesson {
  db.lessons.get(number) else fail calls.not_found("There's no lesson with that number.")
}

pub fn find_active(db: State, number: Int) -> Lesson {
  lesson = find(db, number)
  if lesson.withdrawal is not none { fail calls.invalid("That lesson has been withdrawn.") }
  lesson
}

export query bulletin(user: User, db: State, number: Int) -> Bulletin {
  claim if succeeds { access.belongs(db, user) }

  viewer = access.viewer(db, user)
  lesson = find(db, number)
  Bulletin {
    number,
    details: details_of(lesson),
    tag_names: equipment.names(db, lesson.tags),
    author: account.name_of(db, lesson.author_id),
    posted_at: lesson.posted_at,
    corrections: lesson.corrections.map(it => shown_signature(db, it)),
    withdrawal: lesson.withdrawal,
    withdrawn_by: lesson.withdrawn_by.map(it => shown_signature(db, it)),
    has_replies: db.responses.has(number),
    may_edit: viewer.is_officer() and lesson.withdrawal is none,
  }
}

// Returns the lesson's number. None is ever removed, so they're numbered from 1 with no gaps.
export mutation post(_: Staff, edit db: State, edit tx: Tx, details: LessonDetails) -> Int {
  check_account(details)
  check_details(db, details, plant_time.date_at(tx.now), was_due: none)
  number = db.lessons.size() + 1
  db.lessons.insert(number, Lesson {
    report: details.report(),
    tags: details.tags,
    due: details.due,
    author_id: tx.user_id,
    posted_at: tx.now,
  })

  number
}

export mutation update(
  _: Staff,
  edit db: State,
  edit tx: Tx,
  number: Int,
  change: Edit<LessonDetails>,
) -> LessonDetails {
  lesson = find_active(db, number)
  details = change.over(details_of(lesson))
  check_details(db, details, plant_time.date_at(tx.now), was_due: lesson.due)
  if db.responses.has(number) {
    check_keeps_meaning(lesson, details)
  } else {
    check_account(details)
  }

  var edited = Lesson { ..lesson, report: details.report(), tags: details.tags, due: details.due }
  if is_correction(lesson, details) { edited.corrections.push(signature_of(tx)) }
  db.lessons.put(number, edited)
  details
}

// Tags are shown by name, so nobody could see a change to their order.
fn is_correction(lesson: Lesson, details: LessonDetails) -> Bool {
  details.report() != lesson.report
    or details.due != lesson.due
    or details.tags.any(tag => not lesson.tags.has(tag))
    or lesson.tags.any(tag => not details.tags.has(tag))
}

export mutation withdraw(
  _: Staff,
  edit db: State,
  edit tx: Tx,
  number: Int,
  seen: Seen<LessonDetails>,
  reason: Remark,
) {
  lesson = find_active(db, number)
  seen.check_unchanged(details_of(lesson))
  check_filled_in(reason, "reason")
  db.lessons.put(number, Lesson { ..lesson, withdrawal: reason, withdrawn_by: signature_of(tx) })
}

fn check_account(details: LessonDetails) {
  check_filled_in(details.title, "title")
  check_filled_in(details.story, "story")
  check_filled_in(details.advice, "advice")
}

fn check_details(db: State, details: LessonDetails, today: time.Date, was_due: time.Date?) {
  if details.tags.is_empty() {
    fail calls.invalid("Tag at least one kind of equipment.", field: "tags")
  }

  equipment.check_listed(db, details.tags)
  if details.happened_on > today {
    fail calls.invalid("That day hasn't come yet.", field: "happened_on")
  }

  // An overdue lesson can be corrected without moving its date.
  if details.due < today and was_due != details.due {
    fail calls.invalid("That day has already passed.", field: "due")
  }
}

// Replies would otherwise answer words that their authors never read, and dropping a tag could
// excuse a dismissal from its endorsement.
fn check_keeps_meaning(lesson: Lesson, details: LessonDetails) {
  if details.report() != lesson.report {
    fail calls.invalid("A unit has replied, so the account of what happened can't be changed.")
  }

  if not lesson.tags.all(tag => details.tags.has(tag)) {
    fail calls.invalid("A unit has replied, so a tag can't be removed.", field: "tags")
  }
}
