// What people do about a lesson, sent as their page would send it. Each step is about lesson 1,
// unless it's given a `number`.
import calls { Edit, Seen }
import tasks
import server/scenarios { Reply, TestClient }
import ./checks
import ./lessons { LessonDetails }
import ./replies
import ./responses { Answer }
import ./subjects { Subject }
import ./units

with scenarios

pub fn details_seen(reader: TestClient, number: Int = 1) -> LessonDetails {
  reader.send(Server.lessons.bulletin(number)).details
}

// A lesson's wordings are at positions 0, 1, 2 and so on, in the order that they were saved. The
// equipment is what the unit has now.
pub fn subject_seen(
  reader: TestClient,
  unit_id: Str,
  position: Size,
  number: Int = 1,
) -> Seen<Subject> {
  listed = reader.send(Server.units.list())
  unit = (listed.first_where(it => it.id == unit_id) else panic("not listed")).unit
  kinds = details_seen(reader, number).tags.filter(tag => unit.equipment.has(tag))
  Seen.of(Subject { position, kinds: kinds.sorted() })
}

pub fn reply(
  supervisor: TestClient,
  unit_id: Str,
  answer: Answer,
  was: Answer? = none,
  number: Int = 1,
) {
  seen = Seen.of(details_seen(supervisor, number))
  _ = supervisor.send(Server.replies.save(number, unit_id, seen, Edit.of(was, some(answer))))
}

pub fn endorse(peer: TestClient, unit_id: Str, position: Size, number: Int = 1) {
  seen = subject_seen(peer, unit_id, position, number)
  peer.send(Server.replies.review(number, unit_id, seen, :endorsed, ""))
}

pub fn challenge(
  peer: TestClient,
  unit_id: Str,
  position: Size,
  note: Str = "It can be bypassed.",
) {
  seen = subject_seen(peer, unit_id, position)
  peer.send(Server.replies.review(1, unit_id, seen, :challenged, note))
}

pub fn accept(officer: TestClient, unit_id: Str, position: Size, note: Str = "", number: Int = 1) {
  seen = subject_seen(officer, unit_id, position, number)
  officer.send(Server.checks.add(number, unit_id, seen, :accepted, note))
}

pub fn send_back(officer: TestClient, unit_id: Str, position: Size, reason: Str = "Show me.") {
  seen = subject_seen(officer, unit_id, position)
  officer.send(Server.checks.add(1, unit_id, seen, :sent_back, reason))
}

// Sends the calls at once, in each of several orders.
pub fn race(first: concurrent fn() -> Reply, second: concurrent fn() -> Reply) -> List<Reply> {
  simulate(only: [], () => tasks.map_index(2, i => if i == 0 { first() } else { second() }))
}
