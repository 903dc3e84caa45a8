import server/scenarios { TestClient }
import ./replies { challenge, dismissal, endorse, improvement, reply, rewording, subject_seen }
import ./responses { Objection }
import ./shifts { awaiting_inlet }

with scenarios

pub fn send_back(officer: TestClient, unit_id: Str, position: Size, reason: Str = "Show me.") {
  seen = subject_seen(officer, unit_id, position)
  officer.send(Server.checks.add(1, unit_id, seen, :sent_back, reason))
}

test "a settled dismissal can be sent back, and then takes nothing more until it's reworded" {
  awaiting_inlet(plant => {
    reply(plant.majed, plant.inlet, improvement)
    expect plant.stage() is :complete
    send_back(plant.huda, plant.sweetening, 0)
    expect plant.stage() is :open and plant.standings()[1] is :sent_back
    expect plant.reply_of(plant.sweetening).wordings[0].reviews.map(it => it.reviewer) == ["Khalid"]
    why = Objection.sent_back.message
    expect endorse(plant.faisal, plant.sweetening, 0) fails e and e.message == why
    expect challenge(plant.faisal, plant.sweetening, 0) fails e and e.message == why
    expect send_back(plant.officer, plant.sweetening, 0) fails e and e.message == why

    reply(plant.noura, plant.sweetening, rewording, was: dismissal)
    expect plant.standings()[1] is :awaiting
    endorse(plant.faisal, plant.sweetening, 3)
    expect plant.stage() is :complete
    send_back(plant.huda, plant.sulfur, 1)
    expect plant.stage() is :open and plant.standings()[2] is :sent_back
  })
}

test "sending back takes a reason of up to 1,000 characters, and a reply to send back" {
  awaiting_inlet(plant => {
    for blank in ["", " ", "\u{200f}"] {
      expect send_back(plant.huda, plant.sulfur, 1, blank) fails e
        and e.message == "Say why you're sending it back."
    }

    expect send_back(plant.huda, plant.inlet, 0) fails e and e.message.contains("hasn't replied")
    send_back(plant.huda, plant.sulfur, 1, "غ".repeat(1_000))
  })
}

test "a screen that's out of date can't check new words, or new equipment" {
  awaiting_inlet(plant => {
    reply(plant.majed, plant.inlet, dismissal)
    reply(plant.faisal, plant.inlet, improvement, was: dismissal)
    expect send_back(plant.huda, plant.inlet, 2) fails e and e.message.contains("has been reworded")
    seen = subject_seen(plant.huda, plant.inlet, 3)
    plant.tag(plant.detector)
    expect plant.huda.send(Server.checks.add(1, plant.inlet, seen, :sent_back, "Why?")) fails e
      and e.message.contains("equipment has changed")
  })
}
