// What has already happened in the plant, for the scenes of several features to go on from.
import server/scenarios { wait }
import ./lessons { LessonDetails }
import ./people { reassign }
import ./plant { Plant, in_plant }
import ./samples { day, dismissal, plan_for, sound_change, weak_change }
import ./steps { accept, challenge, endorse, reply }

with scenarios

// Majed has dismissed the lesson for Inlet, at position 0, Noura for Sweetening, at 1, and Khalid
// for Sulfur, at 2.
pub fn after_dismissals(scene: fn(Plant)) {
  in_plant(plant => {
    reply(plant.majed, plant.inlet, dismissal)
    reply(plant.noura, plant.sweetening, dismissal)
    reply(plant.khalid, plant.sulfur, dismissal)
    scene(plant)
  })
}

// Inlet has yet to reply, so its first wording will be at position 2. Sweetening's dismissal, at 0,
// has Khalid's endorsement, and Sulfur's is at 1.
pub fn awaiting_inlet(scene: fn(Plant)) {
  in_plant(plant => {
    reply(plant.noura, plant.sweetening, dismissal)
    reply(plant.khalid, plant.sulfur, dismissal)
    endorse(plant.khalid, plant.sweetening, 0)
    scene(plant)
  })
}

// ## Going on from `awaiting_inlet`

// Inlet's plan is agreed, with June 30 as its target.
pub fn agree_on_plan(plant: Plant) {
  reply(plant.majed, plant.inlet, plan_for())
  accept(plant.huda, plant.inlet, 2)
}

// Majed reports a change, Faisal rewords it at position 3, and Majed is made an officer.
pub fn promote_an_author(plant: Plant) {
  reply(plant.majed, plant.inlet, weak_change)
  reply(plant.faisal, plant.inlet, sound_change, was: weak_change)
  reassign(plant.huda, "Majed", :officer)
}

// ## Going on from `in_plant`

// Inlet's dismissal is endorsed, Sweetening's change is accepted, and Sulfur has no pig receiver.
pub fn complete_lesson(plant: Plant, number: Int = 1) {
  reply(plant.faisal, plant.inlet, dismissal, number: number)
  endorse(plant.noura, plant.inlet, 0, number: number)
  reply(plant.noura, plant.sweetening, sound_change, number: number)
  accept(plant.officer, plant.sweetening, 1, number: number)
  reply(plant.khalid, plant.sulfur, dismissal, number: number)
}

// On March 4, lesson 1 has a challenged dismissal and a waiting one, 2 is complete, 3 is overdue
// with a waiting dismissal, 4 was withdrawn with one, 5 is due that day, and 6 on the next.
pub fn busy_week(plant: Plant) {
  for (title, due) in [("Hose", 2), ("Flashback", 2), ("Mistake", 2), ("Ladder", 4), ("Seal", 5)] {
    _ = plant.post(LessonDetails { ..plant.lesson(title), due: day("2027-03-0{due}") })
  }

  for number in [1, 3, 4] { reply(plant.faisal, plant.inlet, dismissal, number: number) }
  challenge(plant.khalid, plant.inlet, 0)
  reply(plant.noura, plant.sweetening, dismissal)
  reply(plant.khalid, plant.sulfur, dismissal)
  complete_lesson(plant, 2)
  plant.withdraw(4)
  wait(72h)
}
