// Plays long random histories of one lesson on the server and on a plain model of the rules in
// NOTES.md and README.md, which shares no code with it. People move, units change and days pass
// along the way. Both have to accept the same steps, and show each person the same things.
import calls { Edit, Seen }
import random
import server/scenarios { Reply, TestClient, kill, start, wait }
import ../share/roles { Role }
import ../share/standing { Stage, Standing }
import ./actions
import ./adoptions { OwnReply }
import ./checks
import ./comments
import ./people { reassign }
import ./plant { Plant, in_plant }
import ./progress
import ./readings
import ./replies
import ./responses { Answer, Finding, Verdict }
import ./samples { dismissal, other_dismissal, plan_for, sound_change }
import ./steps { details_seen }
import ./subjects { Subject }
import ./to_do
import ./unit_replies { UnitReply }

with scenarios

// ## The model
// People and units go by their places in these lists, and dates by their day in March.

const names: List<Text> = ["Faisal", "Noura", "Khalid", "Ali", "Rami", "Yusuf", "Safety Officer"]
const codes: List<Text> = ["IN", "SW", "SRU"]
const unit_names: List<Text> = ["Inlet", "Sweetening", "Sulfur"]

data Person { role: Role, unit: Int, last_read: Size? = none }
data Kinds { receiver: Bool, detector: Bool }
data Say { peer: Int, verdict: Verdict, saw: Kinds }
data Look { officer: Int, finding: Finding, saw: Kinds }

data Version {
  position: Size,
  author: Int,
  answer: Answer,
  verdicts: List<Say> = [],
  looks: List<Look> = [],
  copy_of: (Int, Int)? = none,  // the unit and the index of the version that first had these words
}

fn target_of(answer: Answer) -> Int? {
  if answer.stance is :planned(plan) { Int(plan.target.day) } else { none }
}

fn Version.is_sent_back(self) -> Bool { @looks.any(it => it.finding is :sent_back) }

data Unit {
  equipment: Kinds,
  is_retired: Bool = false,
  versions: List<Version> = [],
  commenters: List<Int> = [],
  lines: List<(List<Text>, Bool)> = [],  // what was taken off it, and whether it was retired
  ever_endorsed_by: List<Int> = [],      // the units that its endorsers were in
}

// The pig receiver is tagged from the start.
data Model {
  people: List<Person>,
  units: List<Unit>,
  is_detector_tagged: Bool = false,
  is_withdrawn: Bool = false,
  today: Int = 1,
}

fn Model.new() -> Model {
  Model {
    people: [0, 1, 2].map(unit => Person { role: :supervisor, unit })
      + [0, 0, 1].map(unit => Person { role: :crew, unit })
      + [Person { role: :officer, unit: 0 }],
    units: [(true, true), (true, false), (false, true)].map(((receiver, detector)) => Unit {
      equipment: Kinds { receiver, detector },
    }),
  }
}

fn Model.role(self, who: Int) -> Role {
  person = @people[who]
  is_posted = person.role is :crew | :supervisor
  if is_posted and @units[person.unit].is_retired { :waiting } else { person.role }
}

fn Model.works_in(self, who: Int, unit: Int) -> Bool {
  @role(who) is :crew | :supervisor and @people[who].unit == unit
}

fn Model.hears_crew(self, who: Int, unit: Int) -> Bool {
  @role(who) is :officer or @works_in(who, unit)
}

fn Model.tagged(self, unit: Int) -> Kinds {
  Kinds { receiver, detector } = @units[unit].equipment
  Kinds { receiver, detector: detector and @is_detector_tagged }
}

fn Kinds.listed(self) -> List<Text> {
  var listed = List<Text>()
  if @detector { listed.push("H₂S detector") }
  if @receiver { listed.push("Pig receiver") }
  listed
}

fn Say.uncovered(self, tagged: Kinds) -> List<Text> {
  if @verdict is :challenged { return [] }
  Kinds {
    receiver: tagged.receiver and not @saw.receiver,
    detector: tagged.detector and not @saw.detector,
  }.listed()
}

fn Look.uncovered(self, tagged: Kinds) -> List<Text> {
  if @finding is :sent_back {
    []
  } else {
    tagged.listed().filter(kind => not @saw.listed().has(kind))
  }
}

// Returns their latest verdict on the unit's current wording, if it counts.
fn Model.verdict_of(self, who: Int, unit: Int) -> Verdict? {
  latest = try (try @units[unit].versions.last()).verdicts.last_where(it => it.peer == who)
  if latest.uncovered(@tagged(unit)).is_empty() { latest.verdict } else { none }
}

fn Model.standing(self, unit: Int) -> Standing {
  current = @units[unit].versions.last() else return :unanswered
  if current.is_sent_back() { return :sent_back }
  if current.answer.stance is not :dismissed {
    is_covered = current.looks.any(it => it.uncovered(@tagged(unit)).is_empty())
    if not is_covered { return :to_be_checked }
    return if current.answer.stance is :changed { :verified } else { :plan_agreed }
  }

  if @tagged(unit).listed().is_empty() { return :not_equipped }
  counted = current.verdicts.filter_map(it => @verdict_of(it.peer, unit))
  if counted.has(:endorsed) { return :endorsed }
  if counted.is_empty() { :awaiting } else { :challenged }
}

fn Model.deadline(self, unit: Int) -> Int {
  agreed = @units[unit].versions.filter(it => not it.looks.is_empty() and not it.is_sent_back())
  agreed.filter_map(it => target_of(it.answer)).last() else 8
}

fn Model.is_settled(self, unit: Int) -> Bool {
  @standing(unit) is :verified | :endorsed | :not_equipped
}

fn Model.is_overdue(self, unit: Int) -> Bool {
  not @is_withdrawn and not @is_settled(unit) and @today > @deadline(unit)
}

fn Model.in_service(self) -> List<Int> { [0, 1, 2].filter(unit => not @units[unit].is_retired) }

fn Model.stage(self) -> Stage {
  if @is_withdrawn { return :withdrawn }
  if @in_service().any(unit => @is_overdue(unit)) { return :overdue }
  is_complete = not @in_service().is_empty() and @in_service().all(unit => @is_settled(unit))
  if is_complete { :complete } else { :open }
}

// Returns the target and the unit of each row that they see on the Actions page.
fn Model.plans(self, who: Int) -> List<(Int, Int)> {
  if @is_withdrawn { return [] }
  readable = @in_service().filter(unit => @role(who) is not :crew or @works_in(who, unit))
  readable
    .filter_map(unit => (try target_of((try @units[unit].versions.last()).answer), unit))
    .sorted()
}

// They sent this version, or they had a hand in the one that it copies.
fn Model.is_behind(self, who: Int, version: Version) -> Bool {
  if version.author == who { return true }
  (unit, index) = version.copy_of else return false
  @units[unit].versions[..index + 1].any(it => @is_behind(who, it))
}

fn Model.has_hand_in(self, who: Int, unit: Int) -> Bool {
  @units[unit].versions.any(it => @is_behind(who, it))
}

fn Model.has_ever_endorsed(self, endorser: Int, author: Int) -> Bool {
  @units.any(unit => {
    unit.versions.find_where(it => @is_behind(author, it)) is some(first)
      and unit.versions[first..].any(
        it => it.verdicts.any(say => say.peer == endorser and say.verdict is :endorsed)
      )
  })
}

fn Model.may_reply(self, who: Int, unit: Int) -> Bool {
  not @is_withdrawn and @role(who) is :supervisor and @works_in(who, unit)
}

fn Model.may_adopt(self, who: Int, source: Int) -> Bool {
  own = @people[who].unit
  current = @units[source].versions.last() else return false
  is_past = target_of(current.answer) is some(target) and target < @today
  @may_reply(who, own)
    and source != own
    and not @units[source].is_retired
    and not current.is_sent_back()
    and not is_past
}

fn Model.may_review(self, who: Int, unit: Int, verdict: Verdict) -> Bool {
  Unit { versions, is_retired, .. } = @units[unit]
  has_equipment = not @tagged(unit).listed().is_empty()
  current = versions.last() else return false
  needs_one = current.answer.stance is :dismissed
    and has_equipment
    and not is_retired
    and not current.is_sent_back()
  is_peer = @role(who) is :supervisor and not @works_in(who, unit) and not @has_hand_in(who, unit)
  is_return = any other in 0..names.size {
    @has_hand_in(other, unit) and @has_ever_endorsed(other, who)
  } or @units[@people[who].unit].ever_endorsed_by.has(unit)

  is_swap = verdict is :endorsed and is_return
  not @is_withdrawn and needs_one and is_peer and not is_swap and @verdict_of(who, unit) != verdict
}

fn Model.may_check(self, who: Int, unit: Int, finding: Finding) -> Bool {
  Unit { versions, is_retired, .. } = @units[unit]
  current = versions.last() else return false
  if @role(who) is not :officer or @is_withdrawn or is_retired { return false }
  match finding {
    :sent_back => not current.is_sent_back()
    :accepted => @standing(unit) is :to_be_checked and not @has_hand_in(who, unit)
  }
}

fn Model.may_comment(self, who: Int, unit: Int) -> Bool {
  not @is_withdrawn and @hears_crew(who, unit)
}

fn Model.may_mark(self, who: Int) -> Bool {
  not @is_withdrawn and @role(who) is :crew and not @units[@people[who].unit].versions.is_empty()
}

fn Model.has_task(self, who: Int, unit: Int) -> Bool {
  standing = @standing(unit)
  if @may_reply(who, unit) {
    return standing is :unanswered | :challenged | :sent_back
      or (standing is :plan_agreed and @today >= @deadline(unit) - 7)
  }

  if @may_check(who, unit, :accepted) { return true }
  if @works_in(who, unit) and @may_mark(who) {
    return @people[who].last_read != @units[unit].versions.last()?.position
  }

  standing is :awaiting | :challenged and Verdict.all.all(it => @may_review(who, unit, it))
}

fn Model.change_unit(edit self, unit: Int, equipment: Kinds, is_retired: Bool) {
  (had, is_retirement) = (@tagged(unit).listed(), is_retired and not @units[unit].is_retired)
  @units[unit] = Unit { ..@units[unit], equipment, is_retired }
  taken_off = had.filter(kind => not equipment.listed().has(kind))
  if @is_withdrawn or @units[unit].versions.is_empty() { return }
  if is_retirement or not taken_off.is_empty() {
    @units[unit].lines.push((taken_off, is_retirement))
  }
}

// ## What one person sees of one unit's reply

data Sight {
  code: Text,
  standing: Standing,
  history: List<(Size, Text, Answer, List<(Text, Verdict, List<Text>)>)>,
  checks: List<List<(Text, Finding, List<Text>)>>,  // on each wording
  credits: List<(Text, Text)?>,                     // on each wording
  commenters: List<Text>,
  lines: List<(List<Text>, Bool)>,
  may_write: Bool,
  may_adopt: Bool,
  may_comment: Bool,
  may_endorse: Bool,
  may_challenge: Bool,
  may_accept: Bool,
  may_send_back: Bool,
}

fn Model.sight(self, who: Int, unit: Int) -> Sight? {
  Unit { versions, commenters, is_retired, .. } = @units[unit]
  if @role(who) is :crew and not @works_in(who, unit) { return none }
  if is_retired and versions.is_empty() { return none }
  Sight {
    code: codes[unit],
    standing: @standing(unit),
    history: versions.map(it => {
      (
        it.position,
        names[it.author],
        it.answer,
        it.verdicts.map(say => (names[say.peer], say.verdict, say.uncovered(@tagged(unit)))),
      )
    }),
    checks: versions.map(
      it => it.looks.map(look => (names[look.officer], look.finding, look.uncovered(@tagged(unit))))
    ),
    credits: versions.map(it => it.copy_of.map(((first, index)) => {
      (names[@units[first].versions[index].author], unit_names[first])
    })),
    commenters: if @hears_crew(who, unit) { commenters.map(it => names[it]) } else { [] },
    lines: @units[unit].lines,
    may_write: @may_reply(who, unit),
    may_adopt: @may_adopt(who, unit),
    may_comment: @may_comment(who, unit),
    may_endorse: @may_review(who, unit, :endorsed),
    may_challenge: @may_review(who, unit, :challenged),
    may_accept: @may_check(who, unit, :accepted),
    may_send_back: @may_check(who, unit, :sent_back),
  }
}

fn sight_of(reply: UnitReply) -> Sight {
  Sight {
    code: reply.code,
    standing: reply.standing,
    history: reply.wordings.map(it => {
      (
        it.position,
        it.author,
        it.answer,
        it.reviews.map(review => (review.reviewer, review.verdict, review.uncovered)),
      )
    }),
    checks: reply.wordings.map(
      it => it.checks.map(given => (given.signature.officer, given.finding, given.uncovered))
    ),
    credits: reply.wordings.map(it => it.origin.map(origin => (origin.writer, origin.unit_name))),
    commenters: reply.comments.map(it => it.author),
    lines: reply.unit_edits.map(it => (it.taken_off, it.is_retirement)),
    may_write: reply.may_write,
    may_adopt: reply.adopting.may_adopt,
    may_comment: reply.may_comment,
    may_endorse: reply.review.may_endorse,
    may_challenge: reply.review.may_challenge,
    may_accept: reply.checking.may_accept,
    may_send_back: reply.checking.may_send_back,
  }
}

fn compare(plant: Plant, model: Model, who: Int) {
  (person, reading) = (client(plant, who), Server.unit_replies.to_lesson(1))
  if model.role(who) is :waiting {
    expect person.send(reading) fails e and e.code == "waiting"
    return
  }

  expect person.send(reading)
      .map(sight_of)
      .sorted_by(it => codes.find(it.code) else panic("no such unit"))
    == [0, 1, 2].filter_map(unit => model.sight(who, unit))
  expect person.send(Server.to_do.mine()).count
    == [0, 1, 2].count(unit => model.has_task(who, unit))

  so_far = person.send(Server.progress.of_lesson(1))
  unsettled = model.in_service().filter(unit => not model.is_settled(unit))
  expect so_far.stage == model.stage()
  expect so_far.due.day == (unsettled.map(unit => model.deadline(unit)).min() else 8)
  expect so_far.statuses.map(it => (Int(it.deadline.day), it.is_overdue))
    == model.in_service().map(unit => (model.deadline(unit), model.is_overdue(unit)))
  expect person.send(Server.actions.list())
      .map(it => (Int(it.target.day), it.unit.unit_id, it.unit.is_overdue))
    == model.plans(who)
      .map(((target, unit)) => (target, id_of(plant, unit), model.is_overdue(unit)))
}

// ## Steps

fn client(plant: Plant, who: Int) -> TestClient {
  [plant.faisal, plant.noura, plant.khalid, plant.ali, plant.rami, plant.yusuf, plant.officer][who]
}

fn id_of(plant: Plant, unit: Int) -> Text { [plant.inlet, plant.sweetening, plant.sulfur][unit] }

fn kind_ids(plant: Plant, kinds: Kinds) -> List<Text> {
  kinds.listed().map(name => if name == "H₂S detector" { plant.detector } else { plant.receiver })
}

// A 500 would mean that only `State.rules` had stopped the change.
fn is_accepted(reply: Reply) -> Bool {
  expect reply.status() < 500
  reply.status() == 200
}

fn try_reply(plant: Plant, edit model: Model, who: Int, unit: Int, answer: Answer) {
  was = copy model.units[unit].versions.last()?.answer
  seen = Seen.of(details_seen(plant.officer))
  call = Server.replies.save(1, id_of(plant, unit), seen, Edit.of(was, some(answer)))
  is_past = target_of(answer) is some(target)
    and target < model.today
    and was.map(it => target_of(it) == target) != true
  is_allowed = model.may_reply(who, unit) and not is_past
  expect is_accepted(client(plant, who).post_call(call)) == is_allowed
  if is_allowed and was != answer {
    position = model.units.sum(it => it.versions.size)
    model.units[unit].versions.push(Version { position, author: who, answer })
  }
}

fn try_adopt(plant: Plant, edit model: Model, who: Int, unit: Int, source: Int) {
  (ours, theirs) = (copy model.units[unit].versions, copy model.units[source].versions)
  call = Server.adoptions.add(
    1,
    id_of(plant, source),
    Seen.of(details_seen(plant.officer)),
    Seen.of(theirs.last()?.position else 0),
    Seen.of(OwnReply { unit_id: id_of(plant, unit), position: ours.last()?.position }),
  )
  is_allowed = model.works_in(who, unit) and model.may_adopt(who, source)
  expect is_accepted(client(plant, who).post_call(call)) == is_allowed
  if is_allowed and theirs.last() is some(original) and ours.last()?.answer != original.answer {
    position = model.units.sum(it => it.versions.size)
    copy_of = original.copy_of else (source, theirs.size - 1)
    model.units[unit].versions.push(Version {
      position,
      author: who,
      answer: original.answer,
      copy_of,
    })
  }
}

fn try_review(plant: Plant, edit model: Model, who: Int, unit: Int, verdict: Verdict) {
  position = model.units[unit].versions.last()?.position else 0
  seen = Seen.of(Subject { position, kinds: kind_ids(plant, model.tagged(unit)).sorted() })
  call = Server.replies.review(1, id_of(plant, unit), seen, verdict, "I had a look.")
  expect is_accepted(client(plant, who).post_call(call)) == model.may_review(who, unit, verdict)
  if model.may_review(who, unit, verdict) {
    say = Say { peer: who, verdict, saw: model.tagged(unit) }
    edit versions = model.units[unit].versions
    versions[versions.size - 1].verdicts.push(say)
    if verdict is :endorsed {
      model.units[unit].ever_endorsed_by.push(model.people[who].unit)
    }
  }
}

fn try_check(plant: Plant, edit model: Model, who: Int, unit: Int, finding: Finding) {
  position = model.units[unit].versions.last()?.position else 0
  seen = Seen.of(Subject { position, kinds: kind_ids(plant, model.tagged(unit)).sorted() })
  call = Server.checks.add(1, id_of(plant, unit), seen, finding, "I had a look.")
  is_allowed = model.may_check(who, unit, finding)
  expect is_accepted(client(plant, who).post_call(call)) == is_allowed
  if is_allowed {
    look = Look { officer: who, finding, saw: model.tagged(unit) }
    edit versions = model.units[unit].versions
    versions[versions.size - 1].looks.push(look)
  }
}

fn try_comment(plant: Plant, edit model: Model, who: Int, unit: Int, position: Size) {
  is_allowed =
    model.may_comment(who, unit) and model.units[unit].versions.any(it => it.position == position)
  call = Server.comments.add(1, id_of(plant, unit), Seen.of(position), "Really?")
  expect is_accepted(client(plant, who).post_call(call)) == is_allowed
  if is_allowed { model.units[unit].commenters.push(who) }
}

fn try_mark(plant: Plant, edit model: Model, who: Int) {
  position = model.units[model.people[who].unit].versions.last()?.position else 0
  call = Server.readings.mark(1, Seen.of(position))
  expect is_accepted(client(plant, who).post_call(call)) == model.may_mark(who)
  if model.may_mark(who) { model.people[who].last_read = position }
}

// The weights keep most people at work, so that replies and reviews pile up.
table Step           | weight: Int {
  reply_for_own_unit | 9
  reply_for_any_unit | 1
  adopt_for_own_unit | 6
  adopt_for_any_unit | 1
  endorse            | 10
  challenge          | 4
  accept             | 9
  send_back          | 2
  comment            | 4
  mark               | 2
  make_supervisor    | 2
  give_any_role      | 2
  change_unit        | 2
}

fn take_step(plant: Plant, edit model: Model, edit rng: random.Rng) {
  steps = Step.all.flat_map(step => List.filled(step.weight, step))

  // The first officer stays one, and gives half of the checks.
  (who, unit) = (rng.below(names.size - 1), rng.below(codes.size))
  checker = if rng.below(2) == 0 { who } else { names.size - 1 }
  plan = plan_for("2027-03-{["05", "12", "19"][rng.below(3)]}", responsible: names[rng.below(2)])
  answer =
    [dismissal, dismissal, other_dismissal, other_dismissal, sound_change, plan, plan][rng.below(7)]
  step = steps[rng.below(steps.size)]
  match step {
    :reply_for_own_unit => try_reply(plant, edit model, who, model.people[who].unit, answer)
    :reply_for_any_unit => try_reply(plant, edit model, who, unit, answer)
    :adopt_for_own_unit => try_adopt(plant, edit model, who, model.people[who].unit, unit)
    :adopt_for_any_unit => try_adopt(plant, edit model, who, rng.below(codes.size), unit)
    :endorse => try_review(plant, edit model, who, unit, :endorsed)
    :challenge => try_review(plant, edit model, who, unit, :challenged)
    :accept => try_check(plant, edit model, checker, unit, :accepted)
    :send_back => try_check(plant, edit model, checker, unit, :sent_back)
    :comment => {
      position = model.units[unit].versions.get(rng.below(2))?.position else 0
      try_comment(plant, edit model, who, unit, position)
    }
    :mark => try_mark(plant, edit model, who)
    :make_supervisor | :give_any_role => {
      role: Role = if step is :make_supervisor { :supervisor } else { Role.all[rng.below(4)] }
      reassign(plant.officer, names[who], role, id_of(plant, unit))
      model.people[who] = Person { ..model.people[who], role, unit }
    }
    :change_unit => {
      equipment = Kinds { receiver: rng.below(4) > 0, detector: rng.below(2) > 0 }
      is_retired = rng.below(4) == 0
      plant.edit_unit(id_of(plant, unit), it => {
        it.equipment = kind_ids(plant, equipment)
        it.is_retired = is_retired
      })

      model.change_unit(unit, equipment, is_retired)
    }
  }
}

test "the server agrees with a plain model, before a withdrawal and after it" (seed: u32) {
  set_time_limit(5m)
  in_plant(plant => {
    // The model has one shift in each unit at first, so that its random steps meet more often.
    for name in ["Majed", "Sara"] { reassign(plant.huda, name, :waiting) }
    plant.give(plant.sulfur, plant.detector)
    var model = Model(), rng = random.new(seed)
    for count in 0..250 {
      if count % 10 == 9 {
        wait(24h, jumps: 1)
        model.today += 1
      }

      if count == 80 {
        plant.tag(plant.detector)
        model.is_detector_tagged = true
      }

      if count == 230 {
        plant.withdraw()
        model.is_withdrawn = true
      }

      take_step(plant, edit model, edit rng)
      compare(plant, model, count % names.size)
    }

    kill()
    start([])
    for who in 0..names.size { compare(plant, model, who) }
  })
}
