// The plant that the scenes play in. They begin on March 1, 2027, at noon in the plant.
//
// Unit        Equipment                   Supervisors    Crew
// Inlet       pig receiver, H₂S detector  Faisal, Majed  Ali, Rami
// Sweetening  pig receiver                Noura, Sara    Yusuf
// Sulfur      none                        Khalid
//
// No unit has a flare. The first officer, whose name is "Safety Officer", sets it all up and posts
// the lessons. Huda is a second officer, who makes the later changes.
import calls { Edit, Seen }
import server/scenarios { TestClient, wait }
import ../share/plant_time
import ../share/standing { Stage, Standing }
import ./account { signed_in }
import ./equipment
import ./lessons { LessonDetails }
import ./main { play }
import ./people { invited }
import ./progress { Progress }
import ./samples { day, lesson_about }
import ./steps { details_seen }
import ./unit_replies { UnitReply }
import ./units { UnitDetails }

pub data Plant {
  officer: TestClient,
  huda: TestClient,
  faisal: TestClient,
  majed: TestClient,
  noura: TestClient,
  sara: TestClient,
  khalid: TestClient,
  ali: TestClient,
  rami: TestClient,
  yusuf: TestClient,
  inlet: Text,
  sweetening: Text,
  sulfur: Text,
  receiver: Text,
  detector: Text,
  flare: Text,
}

// Lesson 1 has been posted when the scene begins, and nobody has replied. It's about pig receivers,
// and is due on March 8. stories.tests has scenes that begin later.
pub fn in_plant(scene: fn(Plant)) {
  play(() => {
    plant = set_up_plant()
    _ = plant.post(plant.lesson())
    scene(plant)
  })
}

pub fn set_up_plant() -> Plant {
  officer = signed_in("admin")
  receiver = officer.send(Server.equipment.add("Pig receiver"))
  detector = officer.send(Server.equipment.add("H₂S detector"))
  inlet = add_unit(officer, "IN", "Inlet", [receiver, detector])
  sweetening = add_unit(officer, "SW", "Sweetening", [receiver])
  sulfur = add_unit(officer, "SRU", "Sulfur", [])
  Plant {
    officer,
    huda: invited("Huda", :officer).0,
    faisal: invited("Faisal", :supervisor, inlet).0,
    majed: invited("Majed", :supervisor, inlet).0,
    noura: invited("Noura", :supervisor, sweetening).0,
    sara: invited("Sara", :supervisor, sweetening).0,
    khalid: invited("Khalid", :supervisor, sulfur).0,
    ali: invited("Ali", :crew, inlet).0,
    rami: invited("Rami", :crew, inlet).0,
    yusuf: invited("Yusuf", :crew, sweetening).0,
    inlet,
    sweetening,
    sulfur,
    receiver,
    detector,
    flare: officer.send(Server.equipment.add("Flare")),
  }
}

pub fn add_unit(officer: TestClient, code: Str, name: Str, kinds: List<Text>) -> Text {
  officer.send(Server.units.add(UnitDetails { code, name, equipment: kinds }))
}

// Goes on to that day in the plant. Sessions last for a month, so everyone signs in again.
pub fn Plant.on(self, date: Str) -> Plant {
  today = plant_time.date_at(Clock.now())
  wait(24h * (day(date).day_number() - today.day_number()), jumps: 1)
  Plant {
    ..self,
    officer: signed_in("admin"),
    huda: signed_in("Huda"),
    faisal: signed_in("Faisal"),
    majed: signed_in("Majed"),
    noura: signed_in("Noura"),
    sara: signed_in("Sara"),
    khalid: signed_in("Khalid"),
    ali: signed_in("Ali"),
    rami: signed_in("Rami"),
    yusuf: signed_in("Yusuf"),
  }
}

// ## What the officers do to lessons and units

pub fn Plant.lesson(self, title: Str = "Door opened") -> LessonDetails {
  lesson_about(title, [@receiver])
}

pub fn Plant.post(self, details: LessonDetails) -> Int {
  @officer.send(Server.lessons.post(details))
}

pub fn Plant.edit_lesson(self, change: fn(edit LessonDetails), number: Int = 1) {
  seen = details_seen(@huda, number)
  var edited = copy seen
  change(edit edited)
  _ = @huda.send(Server.lessons.update(number, Edit.of(seen, edited)))
}

pub fn Plant.tag(self, kind: Str) { @edit_lesson(it => it.tags.push(kind)) }

pub fn Plant.withdraw(self, number: Int = 1) {
  seen = Seen.of(details_seen(@huda, number))
  @huda.send(Server.lessons.withdraw(number, seen, "Posted twice."))
}

pub fn Plant.edit_unit(self, id: Str, change: fn(edit UnitDetails)) {
  listed = @huda.send(Server.units.list())
  seen = copy (listed.first_where(it => it.id == id) else panic("not listed")).unit
  var edited = copy seen
  change(edit edited)
  _ = @huda.send(Server.units.update(id, Edit.of(seen, edited)))
}

pub fn Plant.give(self, unit_id: Str, kind: Str) {
  @edit_unit(unit_id, it => it.equipment.push(kind))
}

pub fn Plant.take_off(self, unit_id: Str, kind: Str) {
  @edit_unit(unit_id, it => it.equipment.retain(other => other != kind))
}

pub fn Plant.retire(self, unit_id: Str) { @edit_unit(unit_id, it => it.is_retired = true) }

// ## How lesson 1 stands

pub fn Plant.progress(self) -> Progress { @officer.send(Server.progress.of_lesson(1)) }

pub fn Plant.stage(self) -> Stage { @progress().stage }

pub fn Plant.standings(self) -> List<Standing> { @progress().statuses.map(it => it.standing) }

pub fn Plant.reply_of(self, unit_id: Str, number: Int = 1) -> UnitReply {
  shown = @officer.send(Server.unit_replies.to_lesson(number))
  shown.first_where(it => it.unit_id == unit_id) else panic("not listed")
}
