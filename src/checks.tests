import calls { Edit }
import test_tabs { css }
import server/scenarios { TestClient, kill, start, wait }
import ./replies
import ./responses { Objection }
import ./samples { dismissal, other_dismissal, sound_change, weak_change }
import ./steps { accept, challenge, details_seen, endorse, race, reply, send_back, subject_seen }
import ./stories { awaiting_inlet, promote_an_author }

with scenarios

test "a challenged dismissal that's resent as a change settles nothing until it's accepted" {
  awaiting_inlet(plant => {
    reply(plant.majed, plant.inlet, dismissal)
    challenge(plant.khalid, plant.inlet, 2)
    resent = responses.Answer { ..dismissal, stance: :changed }
    reply(plant.majed, plant.inlet, resent, was: dismissal)
    expect plant.standings()[0] is :to_be_checked and plant.stage() is :open

    send_back(plant.huda, plant.inlet, 3)
    reply(plant.majed, plant.inlet, resent, was: resent)
    expect plant.standings()[0] is :sent_back
    expect accept(plant.officer, plant.inlet, 3) fails e
      and e.message == Objection.sent_back.message

    reply(plant.faisal, plant.inlet, sound_change, was: resent)
    accept(plant.huda, plant.inlet, 4)
    reply(plant.faisal, plant.inlet, sound_change, was: sound_change)
    expect plant.standings()[0] is :verified and plant.stage() is :complete
  })
}

test "only an officer checks a reply, and one who has worded it can only send it back" {
  awaiting_inlet(plant => {
    promote_an_author(plant)
    expect accept(plant.majed, plant.inlet, 3) fails e and e.message == Objection.own_reply.message
    for outsider in [plant.khalid, plant.faisal, plant.ali] {
      expect accept(outsider, plant.inlet, 3) fails e and e.kind is :forbidden
      expect send_back(outsider, plant.inlet, 3) fails e and e.kind is :forbidden
    }

    send_back(plant.majed, plant.inlet, 3)
  })
}

test "a reply that's accepted just as it's sent back ends up sent back" {
  awaiting_inlet(plant => {
    promote_an_author(plant)
    seen = subject_seen(plant.huda, plant.inlet, 3)
    answers = race(
      () => plant.huda.post_call(Server.checks.add(1, plant.inlet, seen, :accepted, "")),
      () => plant.majed.post_call(Server.checks.add(1, plant.inlet, seen, :sent_back, "Not done.")),
    )

    expect answers[0].status() == 200 or answers[0].contains("has been sent back")
    expect answers[1].status() == 200
    expect plant.standings()[0] is :sent_back and plant.stage() is :open
  })
}

test "an acceptance that races a rewording never lands on the new words" {
  awaiting_inlet(plant => {
    reply(plant.majed, plant.inlet, weak_change)
    seen = subject_seen(plant.huda, plant.inlet, 2)
    saving = Server.replies.save(
      1,
      plant.inlet,
      Seen.of(details_seen(plant.huda)),
      Edit.of(some(weak_change), some(sound_change)),
    )
    answers = race(
      () => plant.faisal.post_call(saving),
      () => plant.huda.post_call(Server.checks.add(1, plant.inlet, seen, :accepted, "")),
    )

    expect answers[0].status() == 200
    expect answers[1].status() == 200 or answers[1].contains("has been reworded")
    expect plant.standings()[0] is :to_be_checked
  })
}

test "a settled dismissal can be sent back, and then takes nothing more until it's reworded" {
  awaiting_inlet(plant => {
    reply(plant.majed, plant.inlet, sound_change)
    accept(plant.huda, plant.inlet, 2)
    expect plant.stage() is :complete
    expect accept(plant.huda, plant.sweetening, 0) fails e
      and e.message == Objection.is_a_dismissal.message
    send_back(plant.huda, plant.sweetening, 0)
    expect plant.stage() is :open and plant.standings()[1] is :sent_back
    expect plant.reply_of(plant.sweetening).wordings[0].reviews.map(it => it.reviewer) == ["Khalid"]
    why = Objection.sent_back.message
    expect endorse(plant.faisal, plant.sweetening, 0) fails e and e.message == why
    expect challenge(plant.faisal, plant.sweetening, 0) fails e and e.message == why
    expect send_back(plant.officer, plant.sweetening, 0) fails e and e.message == why

    reply(plant.noura, plant.sweetening, other_dismissal, was: dismissal)
    expect plant.standings()[1] is :awaiting
    endorse(plant.faisal, plant.sweetening, 3)
    expect plant.stage() is :complete
    send_back(plant.huda, plant.sulfur, 1)
    expect plant.stage() is :open and plant.standings()[2] is :sent_back
  })
}

test "sending back takes a reason of up to 1,000 characters, and a reply to send back" {
  awaiting_inlet(plant => {
    for blank in ["", " ", "\u{200f}"] {
      expect send_back(plant.huda, plant.sulfur, 1, blank) fails e
        and e.message == "Say why you're sending it back."
    }

    expect send_back(plant.huda, plant.inlet, 0) fails e and e.message.contains("hasn't replied")
    send_back(plant.huda, plant.sulfur, 1, "غ".repeat(1_000))
  })
}

test "a screen that's out of date can't check new words, or new equipment" {
  awaiting_inlet(plant => {
    reply(plant.majed, plant.inlet, dismissal)
    reply(plant.faisal, plant.inlet, sound_change, was: dismissal)
    expect send_back(plant.huda, plant.inlet, 2) fails e and e.message.contains("has been reworded")
    seen = subject_seen(plant.huda, plant.inlet, 3)
    plant.tag(plant.detector)
    expect plant.huda.send(Server.checks.add(1, plant.inlet, seen, :sent_back, "Why?")) fails e
      and e.message.contains("equipment has changed")
  })
}

test "an officer sends a change back and accepts its rewording, and both stay on record"
    with test_tabs {
  awaiting_inlet(plant => {
    reply(plant.majed, plant.inlet, weak_change)
    tab = plant.huda.open_tab("/lessons/1")
    tab.click("Send back Inlet's reply")
    tab.type("Why you're sending it back", " ")
    tab.click("Send it back")
    expect tab.is_visible("Say why you're sending it back.")
    tab.type("Why you're sending it back", "Telling them isn't a fix.")
    tab.click("Send it back")
    expect tab.texts(css("[aria-label=Inlet] .pill")) == ["Sent back"]
    expect tab.texts(css("[aria-label=Inlet] button")) == ["Send comment"]

    wait(1m)
    reply(plant.faisal, plant.inlet, sound_change, was: weak_change)
    tab.reload()
    tab.click("Accept Inlet's reply")
    tab.click("Accept these words")
    expect tab.texts(css(".progress .pill"))[..2] == ["Complete", "Change verified"]

    kill()
    start([])
    crew = plant.ali.open_tab("/lessons/1")
    crew.click("1 earlier wording")
    expect crew.texts(css(".check strong")) == ["Accepted by Huda", "Sent back by Huda"]
    expect crew.texts(css(".check time")) == ["Mar 1, 2027, 12:01 PM", "Mar 1, 2027, 12:00 PM"]
    expect crew.texts(css(".check .words")) == ["Telling them isn't a fix."]
  })
}

test "an officer who worded a reply is told why they can't accept it" with test_tabs {
  awaiting_inlet(plant => {
    promote_an_author(plant)
    tab = plant.majed.open_tab("/lessons/1")
    expect tab.texts(css(".barred")) == [Objection.own_reply.message]
    expect tab.texts(css("[aria-label=Inlet] button")) == ["Send back", "Send comment"]
  })
}

test "a new tag leaves an acceptance short, until the reply is accepted again" with test_tabs {
  awaiting_inlet(plant => {
    reply(plant.majed, plant.inlet, sound_change)
    accept(plant.huda, plant.inlet, 2)
    plant.tag(plant.detector)
    expect plant.stage() is :open and plant.standings()[0] is :to_be_checked
    tab = plant.huda.open_tab("/lessons/1")
    expect tab.texts(css(".check.lapsed .uncovered")) == ["Doesn't cover H₂S detector."]

    tab.click("Accept Inlet's reply")
    tab.type("What you checked (optional)", "I tried the door.")
    tab.click("Accept these words")
    expect plant.stage() is :complete
    expect tab.texts(css(".check:not(.lapsed) .words")) == ["I tried the door."]
  })
}

test "what was said in favor of a sent-back wording is shown as lapsed" with test_tabs {
  awaiting_inlet(plant => {
    reply(plant.majed, plant.inlet, sound_change)
    accept(plant.huda, plant.inlet, 2)
    send_back(plant.officer, plant.inlet, 2)
    send_back(plant.huda, plant.sweetening, 0)
    expect plant.faisal.open_tab("/lessons/1").texts(css(".review strong")) == [
      "Accepted by Huda (lapsed)",
      "Sent back by Safety Officer",
      "Endorsed by Khalid (lapsed)",
      "Sent back by Huda",
    ]
  })
}
