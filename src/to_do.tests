import calls { Seen }
import test_tabs { css }
import server/scenarios { TestClient }
import ./board { busy_week }
import ./plant { in_plant }
import ./replies { endorse }

with scenarios, test_tabs

// Returns each task's lesson and instruction, as the board shows them.
fn tasks_of(person: TestClient) -> List<Text> {
  tab = person.open_tab("/")
  (titles, instructions) = (tab.texts(css(".to-do small")), tab.texts(css(".to-do strong")))
  List.filled_by(titles.size, i => "{titles[i].first_bytes(5)} {instructions[i]}")
}

test "each supervisor is shown what they owe and what they can endorse, soonest first" {
  in_plant(plant => {
    busy_week(plant)
    expect tasks_of(plant.faisal) == [
      "L-005 Reply for your unit",
      "L-006 Reply for your unit",
      "L-001 Your dismissal was challenged",
      "L-001 Review NGL Recovery's dismissal",
    ]

    // Khalid has challenged Inlet's dismissal of lesson 1, and this bars Noura from endorsing it.
    endorse(plant.faisal, plant.ngl, 1)
    for peer in [plant.khalid, plant.noura] {
      expect tasks_of(peer) == [
        "L-003 Review Inlet's dismissal",
        "L-003 Reply for your unit",
        "L-005 Reply for your unit",
        "L-006 Reply for your unit",
      ]
    }

    expect plant.noura.open_tab("/").texts(css(".to-do a:has(.pill) small"))
      == ["L-003 Flashback", "L-003 Flashback"]
  })
}

test "crew are shown the replies that they haven't read" {
  in_plant(plant => {
    expect plant.ali.open_tab("/").is_visible("You're up to date.")
    busy_week(plant)
    plant.ali.send(Server.readings.mark(1, Seen.of(0)))
    expect tasks_of(plant.ali) == ["L-003 Read your unit's reply", "L-002 Read your unit's reply"]
  })
}

test "a long list says how many tasks it leaves out" {
  in_plant(plant => {
    for _ in 0..7 { _ = plant.post(plant.lesson()) }
    tab = plant.faisal.open_tab("/")
    expect tab.count(css(".to-do li")) == 6 and tab.is_visible("And 2 more after these.")
  })
}
