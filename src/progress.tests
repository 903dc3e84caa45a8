import server/scenarios { wait }
import ./plant { Plant, add_unit, in_plant }
import ./samples { dismissal, other_dismissal, sound_change }
import ./steps { accept, challenge, endorse, reply }

with scenarios

pub fn stage(plant: Plant) -> Stage { plant.officer.send(Server.progress.of_lesson(1)).stage }

pub fn standings(plant: Plant) -> List<Standing> {
  plant.officer.send(Server.progress.of_lesson(1)).statuses.map(it => it.standing)
}

// Inlet's dismissal is endorsed, NGL's change is accepted, and Sulfur has no pig receiver.
pub fn complete_lesson(plant: Plant, number: Int = 1) {
  reply(plant.faisal, plant.inlet, dismissal, number: number)
  endorse(plant.noura, plant.inlet, 0, number: number)
  reply(plant.noura, plant.ngl, sound_change, number: number)
  accept(plant.officer, plant.ngl, 1, number: number)
  reply(plant.khalid, plant.sulfur, dismissal, number: number)
}

test "a lesson waits for every unit's reply, and for each endorsement that's needed" {
  in_plant(plant => {
    reply(plant.faisal, plant.inlet, dismissal)
    reply(plant.noura, plant.ngl, sound_change)
    accept(plant.officer, plant.ngl, 1)
    expect standings(plant) == [:awaiting, :verified, :unanswered] and stage(plant) is :open
    reply(plant.khalid, plant.sulfur, dismissal)
    expect standings(plant) == [:awaiting, :verified, :not_equipped] and stage(plant) is :open
    endorse(plant.khalid, plant.inlet, 0)
    expect standings(plant) == [:endorsed, :verified, :not_equipped] and stage(plant) is :complete
  })
}

test "rewording a dismissal reopens its lesson, even if the old words are put back" {
  in_plant(plant => {
    complete_lesson(plant)
    reply(plant.faisal, plant.inlet, dismissal, was: dismissal)
    expect stage(plant) is :complete
    reply(plant.faisal, plant.inlet, other_dismissal, was: dismissal)
    expect stage(plant) is :open
    reply(plant.faisal, plant.inlet, dismissal, was: other_dismissal)
    expect stage(plant) is :open
  })
}

type Event = endorsement_taken_back | new_unit | new_equipment | new_tag

test "a complete lesson reopens when what it rested on changes" {
  in_plant(plant => {
    complete_lesson(plant)
    match Event.all[each(0..4)] {
      :endorsement_taken_back => challenge(plant.noura, plant.inlet, 0)
      :new_unit => _ = add_unit(plant.officer, "UTL", "Utilities", [])
      :new_equipment => plant.edit_unit(plant.sulfur, it => it.equipment.push(plant.receiver))
      :new_tag => plant.edit_lesson(it => it.tags.push(plant.heater))
    }

    expect stage(plant) is :open
  })
}

test "no lesson waits for a retired unit, but retiring them all completes nothing" {
  in_plant(plant => {
    reply(plant.faisal, plant.inlet, sound_change)
    accept(plant.officer, plant.inlet, 0)
    for id in [plant.ngl, plant.sulfur] { plant.edit_unit(id, it => it.is_retired = true) }
    expect standings(plant) == [:verified] and stage(plant) is :complete
    plant.edit_unit(plant.inlet, it => it.is_retired = true)
    expect stage(plant) is :open
  })
}

test "a lesson is overdue after its due day in the plant, and can still be completed" {
  in_plant(plant => {
    wait(24h * 7 + 11h + 58m)
    expect stage(plant) is :open
    wait(3m)
    expect stage(plant) is :overdue
    complete_lesson(plant)
    expect stage(plant) is :complete
  })
}
