const no_kinds: List<Text> = []
const receiver: List<Text> = ["receiver"]

fn write(edit responses: Responses, unit_id: Str, author_id: Str, stance: Stance = :dismissed) {
  answer = Answer { stance, text: "Ours are interlocked." }
  responses.add_wording(Wording {
    unit_id,
    author_id,
    answer,
    written_at: Moment.epoch(),
    predates_checks: false,
  })
}

table home_of(supervisor_id: Str) -> Str {
  "faisal"           => "inlet"
  "noura" or "majed" => "ngl"
  else               => "sulfur"
}

fn judge(
  edit responses: Responses,
  reviewer_id: Str,
  position: Size,
  verdict: Verdict = :endorsed,
  kinds: List<Text> = receiver,
) {
  occasion = Occasion { reviewer_id, from_unit: home_of(reviewer_id), position, kinds }
  responses.add_review(occasion, verdict, "", Moment.epoch())
}

// Faisal's dismissal is at position 0, Noura's is at 1, and Khalid's is at 2.
fn three_dismissals() -> Responses {
  var responses = Responses {}
  write(edit responses, "inlet", "faisal")
  write(edit responses, "ngl", "noura")
  write(edit responses, "sulfur", "khalid")
  responses
}

test "only a dismissal from a unit with the equipment waits for an endorsement" {
  var responses = three_dismissals()
  expect responses.standing("utilities", each(receiver, no_kinds)) is :unanswered
  expect responses.standing("inlet", receiver) is :awaiting
  expect responses.standing("inlet", no_kinds) is :not_equipped
  write(edit responses, "inlet", "faisal", :changed)
  expect responses.standing("inlet", receiver) is :to_be_checked
  expect judge(edit responses, "noura", 3) fails Objection.not_a_dismissal
}

test "an endorsement lapses when the reply is reworded" {
  var responses = three_dismissals()
  judge(edit responses, "noura", 0)
  expect responses.standing("inlet", receiver) is :endorsed
  expect responses.standing("sulfur", receiver) is :awaiting
  write(edit responses, "inlet", "faisal")
  expect responses.standing("inlet", receiver) is :awaiting
  expect judge(edit responses, "khalid", each(0, 99)) fails Objection.reworded
  judge(edit responses, "noura", 3)
  expect responses.standing("inlet", receiver) is :endorsed
}

test "a challenge takes back its author's endorsement, and nobody else's" {
  var responses = three_dismissals()
  judge(edit responses, "noura", 0)
  expect judge(edit responses, "noura", 0) fails Objection.repeated
  judge(edit responses, "khalid", 0, :challenged)
  expect responses.standing("inlet", receiver) is :endorsed
  judge(edit responses, "noura", 0, :challenged)
  expect responses.standing("inlet", receiver) is :challenged
  judge(edit responses, "khalid", 0)
  expect responses.standing("inlet", receiver) is :endorsed
}

test "an endorsement can't be returned, even once it's been taken back or has lapsed" {
  var responses = three_dismissals()
  judge(edit responses, "noura", 0)
  expect judge(edit responses, "faisal", 1) fails Objection.swap
  judge(edit responses, "noura", 0, :challenged)
  expect judge(edit responses, "faisal", 1) fails Objection.swap
  write(edit responses, "inlet", "faisal", each(:changed, :dismissed))
  write(edit responses, "ngl", "noura")
  expect judge(edit responses, "faisal", 4) fails Objection.swap
  judge(edit responses, "faisal", 4, :challenged)
}

test "a colleague's rewording doesn't make a dismissal someone else's" {
  var responses = three_dismissals()
  judge(edit responses, "noura", 0)
  write(edit responses, "ngl", "majed")
  expect judge(edit responses, "faisal", 3) fails Objection.swap
  expect judge(edit responses, each("noura", "majed"), 3) fails Objection.own_wording
}

test "three supervisors may endorse in a ring, and a challenge is no favor" {
  var responses = three_dismissals()
  judge(edit responses, "noura", 0, :challenged)
  judge(edit responses, "faisal", 1)
  judge(edit responses, "noura", 2)
  judge(edit responses, "khalid", 0)
  expect responses.standing(each("inlet", "ngl", "sulfur"), receiver) is :endorsed
}

test "a unit's endorsement can't be returned, even once it's been taken back or has lapsed" {
  var responses = three_dismissals()
  judge(edit responses, "majed", 0)
  expect judge(edit responses, "faisal", 1) fails Objection.unit_swap
  judge(edit responses, "majed", 0, :challenged)
  expect judge(edit responses, "faisal", 1) fails Objection.unit_swap
  write(edit responses, "inlet", "faisal", each(:changed, :dismissed))
  write(edit responses, "ngl", "noura")
  expect judge(edit responses, "faisal", 4) fails Objection.unit_swap
  judge(edit responses, "faisal", 4, :challenged)
}

// This is how earlier releases saved an endorsement.
fn endorse_as_before(edit responses: Responses, reviewer_id: Str, position: Size) {
  responses.reviews.push(Review {
    position,
    reviewer_id,
    verdict: :endorsed,
    note: "",
    reviewed_at: Moment.epoch(),
  })
}

test "an endorsement from an earlier release bars a person, but not a unit" {
  var by_author = three_dismissals(), by_colleague = three_dismissals()
  endorse_as_before(edit by_author, "noura", 0)
  expect judge(edit by_author, "faisal", 1) fails Objection.swap
  endorse_as_before(edit by_colleague, "majed", 0)
  judge(edit by_colleague, "faisal", 1)
}

test "an endorsement from an earlier release covers whatever the unit has" {
  var responses = three_dismissals()
  endorse_as_before(edit responses, "khalid", 0)
  expect responses.standing("inlet", ["receiver", "flare"]) is :endorsed
  expect judge(edit responses, "khalid", 0, kinds: ["receiver", "flare"]) fails Objection.repeated
}

test "two partial endorsements don't add up, and only a peer's latest one counts" {
  var responses = three_dismissals()
  judge(edit responses, "khalid", 0, kinds: ["receiver", "flare"])
  expect responses.standing("inlet", ["flare"]) is :endorsed
  expect judge(edit responses, "khalid", 0, kinds: ["flare"]) fails Objection.repeated
  second = each("khalid", "noura")
  judge(edit responses, second, 0, kinds: ["receiver", "heater"])
  expect responses.standing("inlet", ["receiver", "flare", "heater"]) is :awaiting
  expect responses.standing("inlet", ["heater", "receiver"]) is :endorsed
  expect responses.standing("inlet", ["receiver", "flare"])
    == if second == "khalid" { :awaiting } else { :endorsed }
}

test "a challenge outlasts new equipment, unless its author has since endorsed" {
  var responses = three_dismissals()
  judge(edit responses, "noura", 0, :challenged)
  judge(edit responses, "khalid", 0)
  expect responses.standing("inlet", ["receiver", "flare"]) is :challenged
  judge(edit responses, "noura", 0)
  expect responses.standing("inlet", ["receiver", "flare"]) is :awaiting
}

fn inspect(
  edit responses: Responses,
  position: Size,
  finding: Finding,
  kinds: List<Text> = receiver,
) {
  signature = Signature { officer_id: "huda", signed_at: Moment.epoch() }
  responses.add_check(Check { position, finding, note: "I looked.", kinds, signature })
}

test "even a unit with none of the equipment has its change checked, and again once it has some" {
  var responses = Responses {}
  write(edit responses, "sulfur", "khalid", :changed)
  expect responses.standing("sulfur", no_kinds) is :to_be_checked
  inspect(edit responses, 0, :accepted, kinds: no_kinds)
  expect responses.standing("sulfur", no_kinds) is :verified
  expect responses.standing("sulfur", receiver) is :to_be_checked
}

test "two partial acceptances don't add up, and none outlasts its wording" {
  var responses = Responses {}
  write(edit responses, "inlet", "faisal", :changed)
  inspect(edit responses, 0, :accepted, kinds: ["receiver", "flare"])
  expect inspect(edit responses, 0, :accepted) fails Objection.already_accepted
  inspect(edit responses, 0, :accepted, kinds: ["receiver", "heater"])
  expect responses.standing("inlet", ["receiver", "flare", "heater"]) is :to_be_checked
  expect responses.standing("inlet", [each("flare", "heater")]) is :verified
  write(edit responses, "inlet", "faisal", :changed)
  expect responses.standing("inlet", receiver) is :to_be_checked
  expect inspect(edit responses, each(0, 99), each(Finding.all)) fails Objection.reworded
}

test "a change from before checks takes no acceptance, and stays settled until it's sent back" {
  var responses = Responses {}
  write(edit responses, "inlet", "faisal", :changed)
  responses.wordings[0].predates_checks = true
  expect responses.standing("inlet", ["receiver", "flare"]) is :changed
  expect inspect(edit responses, 0, :accepted) fails Objection.predates_checks
  inspect(edit responses, 0, :sent_back)
  expect responses.standing("inlet", receiver) is :sent_back
}

test "an old wording that looks empty can't be adopted" {
  var responses = three_dismissals()
  responses.wordings[0].answer.text = "\u{200f}"
  today = time.date(Moment.epoch())
  expect responses.objection_to_adopting(0, today) == :looks_empty
  expect responses.objection_to_adopting(1, today) is none
}

test "words that go back and forth between two units list each hand once" {
  var responses = three_dismissals()
  for round in 0..40 {
    (unit_id, author_id) = if round % 2 == 0 { ("inlet", "faisal") } else { ("ngl", "noura") }
    last = Size(responses.wordings.size - 1)
    origin = responses.origin_of(last)
    responses.add_wording(Wording { ..responses.wordings[last], unit_id, author_id, origin })
    write(edit responses, unit_id, author_id)
  }

  expect responses.origin_of(82).hand_ids.sorted() == ["faisal", "khalid", "noura"]
}
