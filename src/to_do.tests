import calls { Seen }
import test_tabs { css }
import server/scenarios { TestClient }
import ./lessons { LessonDetails }
import ./plant { in_plant }
import ./samples { day, dismissal, lesson_about, plan_for, sound_change, weak_change }
import ./steps { accept, endorse, reply, send_back }
import ./stories { agree_on_plan, awaiting_inlet, busy_week, promote_an_author }

with scenarios, test_tabs

// Returns each task's lesson and instruction, as the board shows them.
fn tasks_of(person: TestClient) -> List<Text> {
  tab = person.open_tab("/")
  (titles, instructions) = (tab.texts(css(".to-do small")), tab.texts(css(".to-do strong")))
  tab.close()
  List.filled_by(titles.size, i => "{titles[i].first_bytes(5)} {instructions[i]}")
}

test "each supervisor is shown what they owe and what they can endorse, soonest first" {
  in_plant(plant => {
    busy_week(plant)
    expect tasks_of(plant.faisal) == [
      "L-005 Reply for your unit",
      "L-006 Reply for your unit",
      "L-001 Your dismissal was challenged",
      "L-001 Review Sweetening's dismissal",
    ]

    // Khalid has challenged Inlet's dismissal of lesson 1, and this bars Noura from endorsing it.
    endorse(plant.faisal, plant.sweetening, 1)
    for peer in [plant.khalid, plant.noura] {
      expect tasks_of(peer) == [
        "L-003 Review Inlet's dismissal",
        "L-003 Reply for your unit",
        "L-005 Reply for your unit",
        "L-006 Reply for your unit",
      ]
    }

    expect plant.noura.open_tab("/").texts(css(".to-do a:has(.pill) small"))
      == ["L-003 Flashback", "L-003 Flashback"]
  })
}

test "crew are shown the replies that they haven't read" {
  in_plant(plant => {
    expect plant.ali.open_tab("/").is_visible("You're up to date.")
    busy_week(plant)
    plant.ali.send(Server.readings.mark(1, Seen.of(0)))
    expect tasks_of(plant.ali) == ["L-003 Read your unit's reply", "L-002 Read your unit's reply"]
  })
}

test "a long list says how many tasks it leaves out" {
  in_plant(plant => {
    for _ in 0..7 { _ = plant.post(plant.lesson()) }
    tab = plant.faisal.open_tab("/")
    expect tab.count(css(".to-do li")) == 6 and tab.is_visible("And 2 more after these.")
  })
}

test "a change waits for each officer, and once it's sent back, for each of its unit's shifts" {
  awaiting_inlet(plant => {
    people = [plant.officer, plant.huda, plant.faisal, plant.majed, plant.noura]
    (checking, rewording) = ("L-001 Check Inlet's reply", "L-001 Your reply was sent back")
    reply(plant.majed, plant.inlet, weak_change)
    expect people.map(it => tasks_of(it).join("; ")) == [checking, checking, "", "", ""]
    send_back(plant.huda, plant.inlet, 2)
    expect people.map(it => tasks_of(it).join("; ")) == ["", "", rewording, rewording, ""]
    reply(plant.faisal, plant.inlet, sound_change, was: weak_change)
    accept(plant.huda, plant.inlet, 3)
    expect people.all(it => tasks_of(it).is_empty())
  })
}

test "a reply doesn't wait for an officer who worded it" {
  awaiting_inlet(plant => {
    promote_an_author(plant)
    expect tasks_of(plant.majed).is_empty() and tasks_of(plant.huda).size == 1
  })
}

test "an agreed plan waits for its supervisors from seven days before the deadline" {
  awaiting_inlet(plant => {
    agree_on_plan(plant)
    expect tasks_of(plant.on("2027-06-22").majed).is_empty()
    for (date, overdue) in [("2027-06-23", 0), ("2027-06-30", 0), ("2027-07-01", 1)] {
      majed = plant.on(date).majed
      expect tasks_of(majed) == ["L-001 Finish your unit's plan"]
      expect majed.send(Server.to_do.mine()).tasks.count(it => it.is_overdue) == overdue
    }
  })
}

test "tasks go by their own unit's deadline, and not by their lesson's" {
  awaiting_inlet(plant => {
    agree_on_plan(plant)
    reply(plant.majed, plant.inlet, sound_change, was: plan_for())
    reply(plant.noura, plant.sweetening, sound_change, was: dismissal)
    other = LessonDetails { ..lesson_about("Hose", [plant.flare]), due: day("2027-05-01") }
    reply(
      plant.khalid,
      plant.sulfur,
      sound_change,
      number: plant.huda.send(Server.lessons.post(other)),
    )
    huda = plant.on("2027-03-09").huda
    expect tasks_of(huda) == [
      "L-001 Check Sweetening's reply",
      "L-002 Check Sulfur's reply",
      "L-001 Check Inlet's reply",
    ]
    expect huda.open_tab("/").texts(css(".to-do a:has(.pill) strong"))
      == ["Check Sweetening's reply"]
  })
}
