import calls { Edit, Seen }
import server/access_test { Customer }
import server/scenarios { TestClient, anonymous }
import server/two_worlds
import ../share/standing { Shelf }
import ./account { joined, signed_in }
import ./adoptions { OwnReply }
import ./checks
import ./comments
import ./lessons
import ./main { play }
import ./people { Placement, invited }
import ./plant { Plant, add_unit, set_up_plant }
import ./readings
import ./replies
import ./equipment
import ./board
import ./samples { dismissal, lesson_about, other_dismissal, plan_for }
import ./steps { details_seen, reply, subject_seen }
import ./subjects { Subject }

with scenarios

// The whole plant shares one board, so this is about roles. It finds each export by itself, and
// fails if someone can use one that isn't listed for them below.
test "each role is refused whatever isn't listed for it" {
  set_time_limit(10m)
  access_test.run(play, set_up_users, [:shared("/*")])
}

const for_anyone = "/_calls/account/* /_calls/reset/* /_calls/session /_calls/sign_out"

const for_the_plant = """
  {for_anyone} /_calls/board/list /_calls/board/backlogs /_calls/to_do/mine /_calls/units/list
  /_calls/lessons/bulletin /_calls/progress/of_lesson /_calls/unit_replies/to_lesson
  /_calls/comments/add /_calls/comments/latest /_calls/actions/list
  """

// This is called twice on one server, with different names.
fn set_up_users(name: Str) -> Customer {
  (officer, stranger, signed_out) = (signed_in("admin"), joined(name), joined("old-{name}"))
  expect signed_out.post("/_calls/sign_out", "").status() == 204
  tags = ["pump", "fan"].map(kind => officer.send(Server.equipment.add("{name} {kind}")))
  ours = add_unit(officer, "{name.first_bytes(3)}1", "{name} north", tags)
  theirs = add_unit(officer, "{name.first_bytes(3)}2", "{name} south", tags)
  (supervisor, _) = invited("boss-{name}", :supervisor, ours)
  (peer, _) = invited("peer-{name}", :supervisor, theirs)
  (crew, _) = invited("crew-{name}", :crew, ours)

  number = officer.send(Server.lessons.post(lesson_about(name, tags)))
  reply(supervisor, ours, dismissal, number: number)
  crew.send(Server.comments.add(number, ours, Seen.of(0), "{name} asks why."))

  // The test can't make these calls up. It can repeat the second adoption, which saves nothing.
  for position in [none, some(Size(1))] {
    seen = Seen.of(details_seen(peer, number))
    own = Seen.of(OwnReply { unit_id: theirs, position })
    peer.send(Server.adoptions.add(number, ours, seen, Seen.of(0), own))
  }

  peer.send(Server.replies.review(number, ours, subject_seen(peer, ours, 0, number), :endorsed, ""))
  copied = subject_seen(officer, theirs, 1, number)
  officer.send(Server.checks.add(number, theirs, copied, :sent_back, "{name} doubts it."))
  Customer {
    people: [copy supervisor, peer, copy crew],
    staff: [copy officer],
    staff_only: ["/_calls/checks/*", "/_calls/people/*", "/_calls/equipment/*"],
    refused: [
      (signed_out, "/_calls/account/me"),
      (stranger, "/_calls/* except {for_anyone}"),
      (crew, "/_calls/* except {for_the_plant} /_calls/readings/mark"),
      (supervisor, "/_calls/* except {for_the_plant} /_calls/replies/* /_calls/adoptions/add"),
      (officer, "/_calls/replies/* /_calls/adoptions/add /_calls/readings/mark"),
    ],
  }
}

// Each of these plays a scene twice, changing only a secret, and fails if any route then sends an
// outsider something different.

// board/list has too many inputs for two_worlds to combine, so the outsiders search each tab here.
fn search_every_tab(outsiders: [TestClient], guesses: [Str]) {
  for outsider in outsiders {
    for shelf in Shelf.all {
      for guess in guesses { _ = outsider.post_call(Server.board.list(shelf, guess, 1)) }
    }
  }
}

// Nor can it make up an adoption, so they each try to adopt Inlet's first wording for that unit.
fn try_adopting(plant: Plant, outsiders: [TestClient], unit_id: Str, replaced: Size? = none) {
  own = Seen.of(OwnReply { unit_id, position: replaced })
  adopting =
    Server.adoptions.add(1, plant.inlet, Seen.of(details_seen(plant.officer)), Seen.of(0), own)
  for outsider in outsiders { _ = outsider.post_call(adopting) }
}

test "only an officer can tell what someone's email address is" {
  set_time_limit(10m)
  two_worlds.run(play, worlds => {
    plant = set_up_plant()
    seen = Seen.of(details_seen(plant.faisal, plant.post(plant.lesson())))
    outsiders = [plant.faisal, plant.noura, joined("Ziad"), anonymous()]
    omar = Placement { name: "Omar", role: :supervisor, unit_id: plant.sweetening }
    _ = worlds.secretly_either(
      owner: plant.officer,
      outsiders: outsiders,
      () => plant.officer.post_call(Server.people.invite(omar, "omar@example.com")),
      () => plant.officer.post_call(Server.people.invite(omar, "umar@example.com")),
    )

    // Everyone tries to reply for Omar's unit and for another, and to review each reply. Omar is
    // then among those who can endorse Inlet's.
    for (unit_id, position) in [(plant.inlet, Size(0)), (plant.sweetening, 1)] {
      saving = Server.replies.save(1, unit_id, seen, Edit.of(none, some(dismissal)))
      for outsider in outsiders { _ = outsider.post_call(saving) }
      subject = Seen.of(Subject { position, kinds: [plant.receiver] })
      reviewing = Server.replies.review(1, unit_id, subject, :challenged, "Ask Omar.")
      for outsider in outsiders { _ = outsider.post_call(reviewing) }
    }

    expect plant.standings() == [:challenged, :challenged, :unanswered]
    try_adopting(plant, outsiders, plant.sweetening, replaced: 1)
    search_every_tab(outsiders, ["", "omar", "omar@example.com"])
  })
}

test "nobody in another unit can tell that a crew has commented" {
  set_time_limit(10m)
  two_worlds.run(play, worlds => {
    plant = set_up_plant()
    _ = plant.post(plant.lesson())
    reply(plant.faisal, plant.inlet, dismissal)
    outsiders = [plant.noura, plant.yusuf, joined("Ziad")]
    _ = worlds.secretly(
      owner: plant.ali,
      outsiders: outsiders,
      () => plant.ali.post_call(
        Server.comments.add(1, plant.inlet, Seen.of(0), "The key is left in it.")
      ),
    )
    expect plant.noura.send(Server.board.list(:everything, "key", 1)).cards.is_empty()
    try_adopting(plant, outsiders, plant.sweetening)
    search_every_tab(outsiders, ["", "key", "Ali"])
  })
}

test "another unit's crew can't tell what a reply says" {
  set_time_limit(10m)
  two_worlds.run(play, worlds => {
    plant = set_up_plant()
    seen = Seen.of(details_seen(plant.faisal, plant.post(plant.lesson())))
    saves = [dismissal, other_dismissal].map(
      it => Server.replies.save(1, plant.inlet, seen, Edit.of(none, some(it)))
    )
    outsiders = [plant.yusuf, joined("Ziad")]
    _ = worlds.secretly_either(
      owner: plant.faisal,
      outsiders: outsiders,
      () => plant.faisal.post_call(saves[0]),
      () => plant.faisal.post_call(saves[1]),
    )
    expect plant.yusuf.send(Server.board.list(:everything, "interlocked", 1)).cards.is_empty()
    try_adopting(plant, outsiders, plant.sweetening)
    search_every_tab(outsiders, ["", "interlocked", "welded"])
  })
}

test "another unit's crew can't tell what a plan says, or a target that hasn't been accepted" {
  set_time_limit(10m)
  two_worlds.run(play, worlds => {
    plant = set_up_plant()
    seen = Seen.of(details_seen(plant.faisal, plant.post(plant.lesson())))
    other = plan_for("2027-04-15", text: "Weld it.", meanwhile: "A padlock.", responsible: "Omar")
    saves = [plan_for(), other].map(
      it => Server.replies.save(1, plant.inlet, seen, Edit.of(none, some(it)))
    )
    outsiders = [plant.yusuf, joined("Ziad")]
    _ = worlds.secretly_either(
      owner: plant.faisal,
      outsiders: outsiders,
      () => plant.faisal.post_call(saves[0]),
      () => plant.faisal.post_call(saves[1]),
    )
    try_adopting(plant, outsiders, plant.sweetening)
    search_every_tab(outsiders, ["", "weld", "padlock", "omar"])
  })
}

test "another unit's crew can't tell what an officer's note says" {
  set_time_limit(10m)
  two_worlds.run(play, worlds => {
    plant = set_up_plant()
    _ = plant.post(plant.lesson())
    reply(plant.faisal, plant.inlet, plan_for())
    seen = Seen.of(Subject { position: 0, kinds: [plant.receiver] })
    outsiders = [plant.yusuf, joined("Ziad")]
    _ = worlds.secretly_either(
      owner: plant.officer,
      outsiders: outsiders,
      () => plant.officer.post_call(Server.checks.add(1, plant.inlet, seen, :accepted, "Hurry.")),
      () => plant.officer.post_call(Server.checks.add(1, plant.inlet, seen, :accepted, "")),
    )
    for outsider in outsiders {
      _ = outsider.post_call(Server.comments.add(1, plant.inlet, Seen.of(0), "Hurry."))
      _ = outsider.post_call(Server.readings.mark(1, Seen.of(0)))
      _ = outsider.post_call(Server.replies.review(1, plant.inlet, seen, :challenged, "Hurry."))
    }

    try_adopting(plant, outsiders, plant.sweetening)
    search_every_tab(outsiders, ["", "hurry"])
  })
}
