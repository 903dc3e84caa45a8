// A reply says which officer retired its unit, or took tagged equipment off it.
import test_tabs { css }
import server/scenarios { TestClient, kill, start, wait }
import ./plant { in_plant }
import ./samples { dismissal, lesson_about, sound_change }
import ./steps { challenge, endorse, reply }
import ./stories { after_dismissals }

with scenarios, test_tabs

fn lines_for(reader: TestClient, number: Int = 1) -> List<Text> {
  tab = reader.open_tab("/lessons/{number}")
  lines = tab.texts(css(".unit-edit"))
  tab.close()
  lines
}

test "an officer who completes a lesson over a challenge leaves a line, which outlasts an undo" {
  after_dismissals(plant => {
    endorse(plant.khalid, plant.sweetening, 1)
    challenge(plant.khalid, plant.inlet, 0)
    plant.take_off(plant.inlet, plant.receiver)
    taking_off = "Huda took Pig receiver off the unit, Mar 1, 2027, 12:00 PM"
    expect plant.stage() is :complete and lines_for(plant.khalid) == [taking_off]
    expect plant.faisal.open_tab("/lessons/1").texts(css("[aria-label=Inlet] .review strong"))
      == ["Challenged by Khalid"]

    plant.give(plant.inlet, plant.receiver)
    expect plant.stage() is :open and plant.standings()[0] is :challenged
    expect lines_for(plant.khalid) == [taking_off]

    wait(1m)
    plant.retire(plant.inlet)
    kill()
    start([])
    expect plant.stage() is :complete
    expect lines_for(plant.khalid) == [taking_off, "Huda retired the unit, Mar 1, 2027, 12:01 PM"]
  })
}

test "a line is shown to just those who may read the reply" {
  in_plant(plant => {
    reply(plant.faisal, plant.inlet, dismissal)
    reply(plant.noura, plant.sweetening, dismissal)
    plant.edit_unit(plant.inlet, it => it.equipment = [])
    for reader in [plant.officer, plant.faisal, plant.khalid, plant.ali] {
      expect lines_for(reader) == ["Huda took Pig receiver off the unit, Mar 1, 2027, 12:00 PM"]
    }

    expect lines_for(plant.yusuf).is_empty()
  })
}

test "each lesson that the unit had answered names its own tags, and the officer who did it" {
  in_plant(plant => {
    about_both = plant.post(lesson_about("Both", [plant.receiver, plant.detector]))
    (unanswered, withdrawn) = (plant.post(plant.lesson()), plant.post(plant.lesson()))
    for number in [1, about_both, withdrawn] {
      reply(plant.faisal, plant.inlet, sound_change, number: number)
    }

    reply(plant.noura, plant.sweetening, dismissal, number: unanswered)
    plant.withdraw(withdrawn)
    plant.edit_unit(plant.inlet, it => {
      it.equipment = []
      it.is_retired = true
    })

    // Neither a later tag nor a later reply brings a line for what was done before it.
    plant.tag(plant.detector)
    plant.edit_unit(plant.inlet, it => it.is_retired = false)
    reply(plant.faisal, plant.inlet, dismissal, number: unanswered)
    expect [1, about_both, unanswered, withdrawn].map(it => lines_for(plant.khalid, it).join("; "))
      == [
        "Huda took Pig receiver off the unit and retired it, Mar 1, 2027, 12:00 PM",
        "Huda took H₂S detector and Pig receiver off the unit and retired it, Mar 1, 2027, 12:00 PM",
        "",
        "",
      ]
  })
}

test "renaming a unit, adding to it or taking off untagged equipment leaves no line" {
  after_dismissals(plant => {
    plant.edit_unit(plant.inlet, it => it.name = "Gas inlet")
    plant.give(plant.inlet, plant.flare)
    plant.take_off(plant.inlet, plant.detector)
    expect lines_for(plant.officer).is_empty()
    for _ in 0..2 { plant.retire(plant.sulfur) }
    expect lines_for(plant.officer).size == 1
  })
}
