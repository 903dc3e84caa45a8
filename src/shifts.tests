// A plant with shifts and a second officer, Huda. Lesson 1 is about pig receivers, and is due on
// March 8. When a scene begins in `in_shift_plant`, each unit has dismissed it. No unit has a
// flare.
//
// Unit        Equipment                   Supervisors    Dismissed by  At position
// Inlet       pig receiver, H₂S detector  Faisal, Majed  Majed         0
// Sweetening  pig receiver                Noura, Sara    Noura         1
// Sulfur      none                        Khalid         Khalid        2
import server/scenarios { TestClient, wait }
import ../share/plant_time
import ../share/standing { Stage, Standing }
import ./account { signed_in }
import ./equipment
import ./lessons
import ./main { play }
import ./people { invited }
import ./plant { add_unit, edit_lesson_as, edit_unit_as }
import ./progress { Progress }
import ./samples { day, dismissal, lesson_about }
import ./steps { endorse, reply }
import ./unit_replies { UnitReply }

pub data ShiftPlant {
  officer: TestClient,
  huda: TestClient,
  faisal: TestClient,
  majed: TestClient,
  noura: TestClient,
  sara: TestClient,
  khalid: TestClient,
  inlet: Text,
  sweetening: Text,
  sulfur: Text,
  receiver: Text,
  detector: Text,
  flare: Text,
}

pub fn in_shift_plant(scene: fn(ShiftPlant)) {
  play(() => {
    plant = set_up()
    _ = plant.officer.send(Server.lessons.post(lesson_about("Door opened", [plant.receiver])))
    reply(plant.majed, plant.inlet, dismissal)
    reply(plant.noura, plant.sweetening, dismissal)
    reply(plant.khalid, plant.sulfur, dismissal)
    scene(plant)
  })
}

// Here Inlet has yet to reply, so its first wording will be at position 2. Ali is in its crew.
// Sweetening's dismissal, at 0, has Khalid's endorsement, and Sulfur's is at 1.
pub fn awaiting_inlet(scene: fn(ShiftPlant)) {
  play(() => {
    plant = set_up()
    _ = invited("Ali", :crew, plant.inlet)
    _ = plant.officer.send(Server.lessons.post(lesson_about("Door opened", [plant.receiver])))
    reply(plant.noura, plant.sweetening, dismissal)
    reply(plant.khalid, plant.sulfur, dismissal)
    endorse(plant.khalid, plant.sweetening, 0)
    scene(plant)
  })
}

// Here no unit has replied, and Ali is in Sweetening's crew.
pub fn before_any_reply(scene: fn(ShiftPlant)) {
  play(() => {
    plant = set_up()
    _ = invited("Ali", :crew, plant.sweetening)
    _ = plant.officer.send(Server.lessons.post(lesson_about("Door opened", [plant.receiver])))
    scene(plant)
  })
}

fn set_up() -> ShiftPlant {
  officer = signed_in("admin")
  receiver = officer.send(Server.equipment.add("Pig receiver"))
  detector = officer.send(Server.equipment.add("H₂S detector"))
  inlet = add_unit(officer, "IN", "Inlet", [receiver, detector])
  sweetening = add_unit(officer, "SW", "Sweetening", [receiver])
  sulfur = add_unit(officer, "SRU", "Sulfur", [])
  ShiftPlant {
    officer,
    huda: invited("Huda", :officer).0,
    faisal: invited("Faisal", :supervisor, inlet).0,
    majed: invited("Majed", :supervisor, inlet).0,
    noura: invited("Noura", :supervisor, sweetening).0,
    sara: invited("Sara", :supervisor, sweetening).0,
    khalid: invited("Khalid", :supervisor, sulfur).0,
    inlet,
    sweetening,
    sulfur,
    receiver,
    detector,
    flare: officer.send(Server.equipment.add("Flare")),
  }
}

// Huda makes these changes.
pub fn ShiftPlant.give(self, unit_id: Str, kind: Str) {
  edit_unit_as(@huda, unit_id, it => it.equipment.push(kind))
}

pub fn ShiftPlant.take_off(self, unit_id: Str, kind: Str) {
  edit_unit_as(@huda, unit_id, it => it.equipment.retain(other => other != kind))
}

pub fn ShiftPlant.retire(self, unit_id: Str) {
  edit_unit_as(@huda, unit_id, it => it.is_retired = true)
}

pub fn ShiftPlant.tag(self, kind: Str) { edit_lesson_as(@huda, it => it.tags.push(kind)) }

// Goes on to that day in the plant. Sessions last for a month, so everyone signs in again.
pub fn ShiftPlant.on(self, date: Str) -> ShiftPlant {
  today = plant_time.date_at(Clock.now())
  wait(24h * (day(date).day_number() - today.day_number()), jumps: 1)
  ShiftPlant {
    ..self,
    officer: signed_in("admin"),
    huda: signed_in("Huda"),
    faisal: signed_in("Faisal"),
    majed: signed_in("Majed"),
    noura: signed_in("Noura"),
    sara: signed_in("Sara"),
    khalid: signed_in("Khalid"),
  }
}

pub fn ShiftPlant.progress(self) -> Progress { @officer.send(Server.progress.of_lesson(1)) }

pub fn ShiftPlant.stage(self) -> Stage { @officer.send(Server.progress.of_lesson(1)).stage }

pub fn ShiftPlant.standings(self) -> List<Standing> {
  @officer.send(Server.progress.of_lesson(1)).statuses.map(it => it.standing)
}

pub fn ShiftPlant.reply_of(self, unit_id: Str, number: Int = 1) -> UnitReply {
  shown = @officer.send(Server.unit_replies.to_lesson(number))
  shown.first_where(it => it.unit_id == unit_id) else panic("not listed")
}
