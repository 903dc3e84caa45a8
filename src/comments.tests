import test_tabs { css }
import server/scenarios { wait }
import ./people { reassign }
import ./plant { in_plant }
import ./samples { dismissal, other_dismissal }
import ./steps { reply }
import ./stories { complete_lesson }
import ./unit_replies

with scenarios

test "a crew's comments reach their unit and the officer, and say which wording they were on"
    with test_tabs {
  in_plant(plant => {
    complete_lesson(plant)
    plant.yusuf.send(Server.comments.add(1, plant.sweetening, Seen.of(1), "The new gauge works."))
    tab = plant.ali.open_tab("/lessons/1")
    tab.type("Comment on Inlet's reply", "المفتاح يبقى في القفل")
    tab.set_network(:lost_reply(1))
    tab.click("Send comment to Inlet")
    wait(45s)
    expect tab.value("Comment on Inlet's reply") == ""
      and not tab.is_visible("On an earlier wording")

    reply(plant.faisal, plant.inlet, other_dismissal, was: dismissal)
    plant.faisal.send(Server.comments.add(1, plant.inlet, Seen.of(3), "Thanks, reworded."))
    wait(10s)
    expect tab.texts(css(".comment strong")) == ["Ali", "Faisal"]
    expect tab.texts(css(".comment:has(.pill) .words")) == ["المفتاح يبقى في القفل"]
    expect plant.officer.open_tab("/lessons/1").texts(css(".comment strong"))
      == ["Ali", "Faisal", "Yusuf"]
    expect plant.noura.open_tab("/lessons/1").texts(css(".comment strong")) == ["Yusuf"]
  })
}

test "a comment has to be on a reply of one's own unit, to a lesson that stands" {
  in_plant(plant => {
    commenting = Server.comments.add(1, plant.inlet, Seen.of(0), "Really?")
    expect plant.ali.send(commenting) fails e and e.kind is :not_found
    complete_lesson(plant)
    for outsider in [plant.yusuf, plant.noura] {
      expect outsider.send(commenting) fails e
        and e.message == "You can only comment on your own unit's reply."
    }

    expect plant.yusuf.send(
      Server.comments.add(1, plant.sweetening, Seen.of(0), "Inlet's wording")
    ) fails e and e.kind is :not_found
    plant.officer.send(commenting)
    plant.withdraw()
    expect plant.ali.send(commenting) fails e and e.message == "That lesson has been withdrawn."
  })
}

test "an officer can comment on any reply, even a retired unit's" with test_tabs {
  in_plant(plant => {
    reply(plant.faisal, plant.inlet, dismissal)
    plant.retire(plant.inlet)
    tab = plant.officer.open_tab("/lessons/1")
    tab.type("Comment on Inlet's reply", "Check this before a restart.")
    tab.click("Send comment to Inlet")
    expect tab.texts(css(".comment .words")) == ["Check this before a restart."]
  })
}

test "someone who moves to another unit leaves the old one's comments behind" {
  in_plant(plant => {
    complete_lesson(plant)
    plant.ali.send(Server.comments.add(1, plant.inlet, Seen.of(0), "Really?"))
    reassign(plant.officer, "Faisal", :supervisor, plant.sweetening)
    expect plant.faisal.send(Server.unit_replies.to_lesson(1)).all(it => it.comments.is_empty())
  })
}

test "the board shows each person the four newest comments that they may read" with test_tabs {
  in_plant(plant => {
    complete_lesson(plant)
    plant.yusuf.send(Server.comments.add(1, plant.sweetening, Seen.of(1), "Ours"))
    for n in 1..=5 {
      plant.ali.send(Server.comments.add(1, plant.inlet, Seen.of(0), "{n}"))
    }

    for reader in [plant.faisal, plant.officer] {
      expect reader.open_tab("/").texts(css(".excerpt")) == ["5", "4", "3", "2"]
    }

    tab = plant.noura.open_tab("/")
    expect tab.texts(css(".excerpt")) == ["Ours"]
    expect tab.has_text(css(".latest small"), "Yusuf, Sweetening, on L-001")
  })
}

test "a comment stays with its own lesson" {
  in_plant(plant => {
    for number in [1, plant.post(plant.lesson())] {
      complete_lesson(plant, number)
      plant.ali.send(Server.comments.add(number, plant.inlet, Seen.of(0), "On {number}"))
    }

    number = each(1, 2)
    shown = plant.ali.send(Server.unit_replies.to_lesson(number))
    expect shown[0].comments.map(it => it.text) == ["On {number}"]
  })
}
