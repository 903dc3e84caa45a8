import server/scenarios { wait }
import ./plant { add_unit, in_plant }
import ./samples { dismissal, other_dismissal, sound_change }
import ./steps { accept, challenge, endorse, reply }
import ./stories { complete_lesson }

with scenarios

test "a lesson waits for every unit's reply, and for each endorsement that's needed" {
  in_plant(plant => {
    plant.give(plant.sulfur, plant.flare)  // It isn't tagged, so it calls for no endorsement.
    reply(plant.faisal, plant.inlet, dismissal)
    reply(plant.noura, plant.sweetening, sound_change)
    accept(plant.officer, plant.sweetening, 1)
    expect plant.standings() == [:awaiting, :verified, :unanswered] and plant.stage() is :open
    reply(plant.khalid, plant.sulfur, dismissal)
    expect plant.standings() == [:awaiting, :verified, :not_equipped] and plant.stage() is :open
    endorse(plant.khalid, plant.inlet, 0)
    expect plant.standings() == [:endorsed, :verified, :not_equipped] and plant.stage() is :complete
  })
}

test "rewording a dismissal reopens its lesson, even if the old words are put back" {
  in_plant(plant => {
    complete_lesson(plant)
    reply(plant.faisal, plant.inlet, dismissal, was: dismissal)
    expect plant.stage() is :complete
    reply(plant.faisal, plant.inlet, other_dismissal, was: dismissal)
    expect plant.stage() is :open
    reply(plant.faisal, plant.inlet, dismissal, was: other_dismissal)
    expect plant.stage() is :open
  })
}

type Event = endorsement_taken_back | new_unit | new_equipment | new_tag

test "a complete lesson reopens when what it rested on changes" {
  in_plant(plant => {
    complete_lesson(plant)
    match Event.all[each(0..4)] {
      :endorsement_taken_back => challenge(plant.noura, plant.inlet, 0)
      :new_unit => _ = add_unit(plant.officer, "UTL", "Utilities", [])
      :new_equipment => plant.give(plant.sulfur, plant.receiver)
      :new_tag => plant.tag(plant.detector)
    }

    expect plant.stage() is :open
  })
}

test "no lesson waits for a retired unit, but retiring them all completes nothing" {
  in_plant(plant => {
    reply(plant.faisal, plant.inlet, sound_change)
    accept(plant.officer, plant.inlet, 0)
    for id in [plant.sweetening, plant.sulfur] { plant.retire(id) }
    expect plant.standings() == [:verified] and plant.stage() is :complete
    plant.retire(plant.inlet)
    expect plant.stage() is :open
  })
}

test "a lesson is overdue after its due day in the plant, and can still be completed" {
  in_plant(plant => {
    wait(24h * 7 + 11h + 58m)
    expect plant.stage() is :open
    wait(3m)
    expect plant.stage() is :overdue
    complete_lesson(plant)
    expect plant.stage() is :complete
  })
}
