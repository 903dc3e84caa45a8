import server/scenarios { TestClient }
import ./people { invited, reassign }
import ./plant { in_plant }
import ./samples { day, dismissal, other_dismissal, sound_change }
import ./steps { challenge, details_seen, endorse, reply }

with scenarios

test "only a unit's own supervisor replies for it" {
  in_plant(plant => {
    for outsider in [plant.noura, plant.ali, plant.officer] {
      expect reply(outsider, plant.inlet, dismissal) fails e
        and e.message == "Only a unit's own supervisor can reply for it."
    }

    reply(plant.faisal, plant.inlet, dismissal)
  })
}

test "only a supervisor of another unit, who had no hand in a dismissal, reviews it" {
  in_plant(plant => {
    reply(plant.faisal, plant.inlet, dismissal)
    for outsider in [plant.faisal, plant.majed, plant.yusuf, plant.officer] {
      expect endorse(outsider, plant.inlet, 0) fails e and e.kind is :forbidden
      expect challenge(outsider, plant.inlet, 0) fails e and e.kind is :forbidden
    }

    reassign(plant.officer, "Faisal", :supervisor, plant.sulfur)
    expect endorse(plant.faisal, plant.inlet, 0) fails e
      and e.message.contains("You helped to write")
    expect challenge(plant.noura, plant.inlet, 0, " ") fails e
      and e.message == "Say why you disagree."
    endorse(plant.noura, plant.inlet, 0)
  })
}

test "a reply that needs no endorsement can't be given one" {
  in_plant(plant => {
    expect endorse(plant.noura, plant.inlet, 0) fails e and e.message.contains("hasn't replied")
    reply(plant.faisal, plant.inlet, sound_change)
    expect endorse(plant.noura, plant.inlet, 0) fails e and e.message.contains("reports a change")
    plant.give(plant.sulfur, plant.flare)
    reply(plant.khalid, plant.sulfur, dismissal)
    expect endorse(plant.noura, plant.sulfur, 1) fails e
      and e.message.contains("none of the tagged")
  })
}

test "two supervisors can endorse each other on different lessons, but not on the same one" {
  in_plant(plant => {
    second = plant.post(plant.lesson())
    for number in [1, second] {
      reply(plant.faisal, plant.inlet, dismissal, number: number)
      reply(plant.noura, plant.sweetening, dismissal, number: number)
    }

    endorse(plant.noura, plant.inlet, 0)
    expect endorse(plant.faisal, plant.sweetening, 1) fails e
      and e.message.contains("has endorsed yours")
    endorse(plant.faisal, plant.sweetening, 1, number: second)
  })
}

test "a screen that's out of date can't endorse new words, or overwrite them" {
  in_plant(plant => {
    reply(plant.faisal, plant.inlet, dismissal)
    reply(plant.faisal, plant.inlet, other_dismissal, was: dismissal)
    expect endorse(plant.noura, plant.inlet, 0) fails e and e.message.contains("has been reworded")
    expect reply(plant.faisal, plant.inlet, sound_change, was: dismissal) fails e
      and e.code == "changed_elsewhere"
  })
}

test "a lesson that has been edited can't be answered unread" {
  in_plant(plant => {
    seen = Seen.of(details_seen(plant.faisal))
    plant.edit_lesson(it => it.advice = "Check the hinges too.")
    replying = Server.replies.save(1, plant.inlet, seen, Edit.of(none, some(dismissal)))
    expect plant.faisal.send(replying) fails e and e.message.contains("Read it again")
  })
}

test "once a unit has replied, a lesson can only gain tags or a new due date" {
  in_plant(plant => {
    reply(plant.faisal, plant.inlet, dismissal)
    expect plant.edit_lesson(it => it.story = "Something else.") fails e
      and e.message.contains("can't be changed")
    expect plant.edit_lesson(it => it.tags = [plant.detector]) fails e
      and e.message.contains("can't be removed")
    plant.tag(plant.detector)
    plant.edit_lesson(it => it.due = day("2027-04-01"))
  })
}

test "a right-to-left mark alone is neither a reply nor a reason to challenge one" {
  in_plant(plant => {
    expect reply(plant.faisal, plant.inlet, Answer { stance: :changed, text: "\u{200f}" }) fails e
      and e.kind is :invalid
    reply(plant.faisal, plant.inlet, dismissal)
    expect challenge(plant.noura, plant.inlet, 0, "\u{200f}") fails e
      and e.message == "Say why you disagree."
  })
}

test "a withdrawn lesson takes no replies or reviews" {
  in_plant(plant => {
    reply(plant.faisal, plant.inlet, dismissal)
    plant.withdraw()
    expect reply(plant.noura, plant.sweetening, dismissal) fails e
      and e.message.contains("withdrawn")
    expect endorse(plant.noura, plant.inlet, 0) fails e and e.message.contains("withdrawn")
  })
}
