// A small plant for the scenes to play in. They begin on March 1, 2027, at noon in the plant.
//
// Unit              Equipment              Supervisor  Crew
// Inlet             pig receiver, heater   Faisal      Ali, Rami
// NGL Recovery      pig receiver           Noura       Yusuf
// Sulfur Recovery   heater                 Khalid
import calls { Edit, Seen }
import server/scenarios { TestClient }
import ./account { signed_in }
import ./equipment
import ./lessons { LessonDetails }
import ./main { play }
import ./people { invited }
import ./samples { lesson_about }
import ./steps { details_seen }
import ./units { UnitDetails }

pub data Plant {
  officer: TestClient,
  faisal: TestClient,
  noura: TestClient,
  khalid: TestClient,
  ali: TestClient,
  rami: TestClient,
  yusuf: TestClient,
  inlet: Text,
  ngl: Text,
  sulfur: Text,
  receiver: Text,
  heater: Text,
}

// Lesson 1, which is about pig receivers, has been posted when the scene begins.
pub fn in_plant(scene: fn(Plant)) {
  play(() => {
    plant = set_up_plant()
    _ = plant.post(plant.lesson())
    scene(plant)
  })
}

pub fn set_up_plant() -> Plant {
  officer = signed_in("admin")
  receiver = officer.send(Server.equipment.add("Pig receiver"))
  heater = officer.send(Server.equipment.add("Fired heater"))
  inlet = add_unit(officer, "IN", "Inlet", [receiver, heater])
  ngl = add_unit(officer, "NGL", "NGL Recovery", [receiver])
  sulfur = add_unit(officer, "SRU", "Sulfur Recovery", [heater])
  Plant {
    officer,
    faisal: invited("Faisal", :supervisor, inlet).0,
    noura: invited("Noura", :supervisor, ngl).0,
    khalid: invited("Khalid", :supervisor, sulfur).0,
    ali: invited("Ali", :crew, inlet).0,
    rami: invited("Rami", :crew, inlet).0,
    yusuf: invited("Yusuf", :crew, ngl).0,
    inlet,
    ngl,
    sulfur,
    receiver,
    heater,
  }
}

pub fn add_unit(officer: TestClient, code: Str, name: Str, kinds: List<Text>) -> Text {
  officer.send(Server.units.add(UnitDetails { code, name, equipment: kinds }))
}

pub fn Plant.lesson(self, title: Str = "Door opened under pressure") -> LessonDetails {
  lesson_about(title, [@receiver])
}

pub fn Plant.post(self, details: LessonDetails) -> Int {
  @officer.send(Server.lessons.post(details))
}

pub fn Plant.edit_lesson(self, change: fn(edit LessonDetails)) { edit_lesson_as(@officer, change) }

pub fn edit_lesson_as(officer: TestClient, change: fn(edit LessonDetails), number: Int = 1) {
  seen = details_seen(officer, number)
  var edited = copy seen
  change(edit edited)
  _ = officer.send(Server.lessons.update(number, Edit.of(seen, edited)))
}

pub fn Plant.withdraw(self, number: Int = 1) {
  seen = Seen.of(details_seen(@officer, number))
  @officer.send(Server.lessons.withdraw(number, seen, "Posted twice."))
}

pub fn Plant.edit_unit(self, id: Str, change: fn(edit UnitDetails)) {
  edit_unit_as(@officer, id, change)
}

pub fn edit_unit_as(officer: TestClient, id: Str, change: fn(edit UnitDetails)) {
  listed = officer.send(Server.units.list())
  seen = copy (listed.first_where(it => it.id == id) else panic("not listed")).unit
  var edited = copy seen
  change(edit edited)
  _ = officer.send(Server.units.update(id, Edit.of(seen, edited)))
}
