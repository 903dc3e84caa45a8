import test_tabs { css }
import server/scenarios { TestClient, wait }
import ./plant { in_plant }
import ./samples { dismissal, sound_change }
import ./steps { accept, reply }
import ./stories { complete_lesson }

with scenarios, test_tabs

test "a supervisor dismisses a lesson, is told that a peer has to agree, and makes a change instead" {
  in_plant(plant => {
    tab = plant.noura.open_tab("/lessons/1")
    expect tab.texts(css(".reply h3")) == ["Sweetening · your unit", "Inlet", "Sulfur"]
    expect tab.texts(css(".equipped")) == [
      "Has the tagged equipment: Pig receiver",
      "Has the tagged equipment: Pig receiver",
      "Has none of the tagged equipment",
    ]
    tab.click("Write your unit's reply")
    tab.click("No, it can't happen here")
    expect tab.has_text(css(".alert"), "a supervisor of another unit has to agree")
    tab.type("Why it can't happen here", " ")
    tab.click("Send reply")
    expect tab.is_visible("Explain it, in up to 3,000 characters.")
    tab.type("Why it can't happen here", "Ours is interlocked.")
    tab.click("Send reply")
    expect tab.texts(css(".progress li .pill"))
      == ["No reply yet", "Needs endorsement", "No reply yet"]
    expect tab.is_visible("0 of 3 units settled") and tab.is_visible("Due Mar 8, 2027")

    tab.click("Reword")
    tab.click("Yes, so we changed something")
    tab.type("What we changed", "We fitted a second gauge.")
    tab.click("Send reply")
    expect tab.texts(css(".wording .words")) == ["We fitted a second gauge."]
    expect tab.texts(css(".wording h4")) == ["What we changed"]
    expect tab.texts(css(".progress li .pill"))[1] == "To be checked"
    accept(plant.officer, plant.sweetening, 1)
    wait(10s)
    expect tab.is_visible("1 of 3 units settled")
  })
}

test "crew read their own unit's reply, and only how the others stand" {
  in_plant(plant => {
    complete_lesson(plant)
    tab = plant.yusuf.open_tab("/lessons/1")
    expect tab.texts(css(".wording .words")) == [sound_change.text]
    expect not tab.is_visible("Reword")
    expect tab.texts(css(".progress .pill"))
      == ["Complete", "Dismissal endorsed", "Change verified", "No such equipment"]
  })
}

test "a retired unit's reply stays on show, and one that never replied is left out" {
  in_plant(plant => {
    reply(plant.faisal, plant.inlet, dismissal)
    for id in [plant.inlet, plant.sweetening] { plant.retire(id) }
    tab = plant.officer.open_tab("/lessons/1")
    expect tab.texts(css(".reply h3")) == ["Inlet", "Sulfur"]
    expect tab.texts(css(".reply .pill")) == ["Retired unit", "No reply yet"]
  })
}

test "a reply is saved once, whatever the network does" {
  in_plant(plant => {
    tab = plant.faisal.open_tab("/lessons/1")
    tab.click("Write your unit's reply")
    tab.click("Yes, so we changed something")
    tab.type("What we changed", "We fitted a second gauge.")
    tab.set_network(each(:lost_request(1), :lost_reply(1), :repeat(5s)))
    tab.click("Send reply")
    wait(45s)
    expect plant.faisal.send(Server.unit_replies.to_lesson(1))[0].wordings.size == 1
    expect tab.is_visible("Reword")
  })
}

test "the progress bar has a segment for each unit, with the settled ones first" {
  in_plant(plant => {
    reply(plant.faisal, plant.inlet, dismissal)
    reply(plant.khalid, plant.sulfur, sound_change)
    accept(plant.officer, plant.sulfur, 1)
    tab = plant.ali.open_tab("/lessons/1")
    segments = [1, 2, 3].map(n => tab.attribute(css(".bar span:nth-child({n})"), "class") else "")
    expect segments == ["standing-verified", "standing-awaiting", "standing-unanswered"]
  })
}

test "each person is offered just what they may do, and nothing once the lesson is withdrawn" {
  in_plant(plant => {
    reply(plant.faisal, plant.inlet, dismissal)
    reply(plant.khalid, plant.sulfur, dismissal)
    adopt = "Adopt for our unit"
    expect buttons_for(plant.faisal) == ["Reword", "Send comment", adopt]
    expect buttons_for(plant.noura)
      == ["Write your unit's reply", "Endorse", "Challenge", adopt, adopt]
    expect buttons_for(plant.ali) == ["I've read this", "Send comment"]
    expect buttons_for(plant.yusuf).is_empty()
    expect buttons_for(plant.officer) == ["Send back", "Send comment", "Send back", "Send comment"]

    plant.withdraw()
    for person in [plant.faisal, plant.noura, plant.ali, plant.officer] {
      expect buttons_for(person).is_empty()
    }
  })
}

fn buttons_for(person: TestClient) -> List<Text> {
  person.open_tab("/lessons/1").texts(css(".reply button"))
}
