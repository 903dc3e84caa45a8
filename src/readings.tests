import test_tabs { css }
import server/scenarios { wait }
import ./plant { in_plant }
import ./samples { dismissal, other_dismissal }
import ./steps { reply }

with scenarios

test "a supervisor sees who has read the reply, and a rewording has to be read again"
    with test_tabs {
  in_plant(plant => {
    reply(plant.faisal, plant.inlet, dismissal)
    (ali, faisal) = (plant.ali.open_tab("/lessons/1"), plant.faisal.open_tab("/lessons/1"))
    ali.click("I've read this")
    wait(10s)
    expect faisal.texts(css(".readers")) == ["Read by 1 of 2 in the crew. Still to read it: Rami."]
    expect not ali.is_visible("I've read this") and not faisal.is_visible("I've read this")
    expect plant.noura.open_tab("/lessons/1").count(css(".readers")) == 0

    reply(plant.faisal, plant.inlet, other_dismissal, was: dismissal)
    wait(10s)
    expect faisal.texts(css(".readers"))
      == ["Read by 0 of 2 in the crew. Still to read it: Ali and Rami."]
    expect ali.is_visible("I've read this")
  })
}

test "only crew mark a reply as read, and only their own unit's current wording" {
  in_plant(plant => {
    reply(plant.faisal, plant.inlet, dismissal)
    marking = Server.readings.mark(1, Seen.of(0))
    expect plant.faisal.send(marking) fails e and e.kind is :forbidden
    expect plant.yusuf.send(marking) fails e and e.message == "Your unit hasn't replied yet."
    reply(plant.faisal, plant.inlet, other_dismissal, was: dismissal)
    expect plant.ali.send(marking) fails e and e.message.contains("has been reworded")
  })
}

test "a withdrawn lesson's reply can't be marked as read" {
  in_plant(plant => {
    reply(plant.faisal, plant.inlet, dismissal)
    plant.withdraw()
    expect plant.ali.send(Server.readings.mark(1, Seen.of(0))) fails e
      and e.message == "That lesson has been withdrawn."
  })
}
