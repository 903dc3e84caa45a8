// A unit's deadline is the target of its agreed plan, or else the lesson's due date.
import test_tabs { css }
import server/scenarios { TestClient }
import ./board { Backlog }
import ./lessons { LessonDetails }
import ./plant { Plant }
import ./samples { day, dismissal, lesson_about, plan_for, sound_change }
import ./steps { accept, reply, send_back }
import ./stories { agree_on_plan, awaiting_inlet }

with scenarios, test_tabs

fn inlet_deadline(plant: Plant) -> Text { "{plant.progress().statuses[0].deadline}" }

fn dates_on_board(reader: TestClient) -> List<Text> {
  tab = reader.open_tab("/")
  dates = tab.texts(css(".lesson-row .pill"))
  tab.close()
  dates
}

test "a plan moves its unit's deadline once it's accepted, and is overdue from the day after" {
  awaiting_inlet(at_first => {
    reply(at_first.majed, at_first.inlet, plan_for())
    var plant = at_first.on("2027-03-09")
    expect plant.standings()[0] is :to_be_checked and plant.stage() is :overdue
    accept(plant.huda, plant.inlet, 2)
    expect plant.standings()[0] is :plan_agreed and plant.stage() is :open
    expect dates_on_board(plant.huda) == ["Due Jun 30, 2027"]

    plant = plant.on("2027-06-30")
    expect plant.stage() is :open and dates_on_board(plant.huda) == ["Due today"]
    plant = plant.on("2027-07-01")
    expect plant.stage() is :overdue and dates_on_board(plant.huda) == ["1 day overdue"]
    expect plant.huda.send(Server.board.backlogs())
      == [Backlog { name: "Inlet", unsettled: 1, overdue: 1 }]
  })
}

test "a later target counts only from its acceptance, and until it's sent back" {
  awaiting_inlet(at_first => {
    agree_on_plan(at_first)
    plant = at_first.on("2027-07-01")
    reply(plant.majed, plant.inlet, plan_for("2027-09-30"), was: plan_for())
    expect plant.standings()[0] is :to_be_checked and plant.stage() is :overdue
    accept(plant.huda, plant.inlet, 3)
    expect inlet_deadline(plant) == "2027-09-30" and plant.stage() is :open
    send_back(plant.huda, plant.inlet, 3)
    expect inlet_deadline(plant) == "2027-06-30" and plant.stage() is :overdue
  })
}

test "a plan's deadline stays while the finished work is checked, and checked again" {
  awaiting_inlet(at_first => {
    agree_on_plan(at_first)
    plant = at_first.on("2027-06-20")
    reply(plant.majed, plant.inlet, sound_change, was: plan_for())
    expect plant.standings()[0] is :to_be_checked and plant.stage() is :open
    accept(plant.huda, plant.inlet, 3)
    expect plant.stage() is :complete
    plant.tag(plant.detector)
    expect plant.standings()[0] is :to_be_checked and plant.stage() is :open
    expect plant.reply_of(plant.inlet).wordings[1].checks[0].uncovered == ["H₂S detector"]
    accept(plant.huda, plant.inlet, 3)
    expect plant.stage() is :complete
  })
}

test "neither new equipment nor a new due date moves an agreed deadline, but sending it back does" {
  awaiting_inlet(plant => {
    agree_on_plan(plant)
    plant.tag(plant.detector)
    plant.edit_lesson(it => it.due = day("2027-12-01"))
    expect plant.standings()[0] is :to_be_checked and inlet_deadline(plant) == "2027-06-30"
    send_back(plant.huda, plant.inlet, 2)
    expect inlet_deadline(plant) == "2027-12-01"
  })
}

test "the board goes by the earliest unsettled unit, and each unit is chased by its own deadline" {
  awaiting_inlet(at_first => {
    agree_on_plan(at_first)
    other = LessonDetails { ..lesson_about("Hose", [at_first.flare]), due: day("2027-05-01") }
    _ = at_first.huda.send(Server.lessons.post(other))
    expect dates_on_board(at_first.huda) == ["Due May 1, 2027", "Due Jun 30, 2027"]
    reply(at_first.noura, at_first.sweetening, plan_for("2027-04-15"), was: dismissal)
    expect dates_on_board(at_first.huda) == ["Due Mar 8, 2027", "Due May 1, 2027"]
    accept(at_first.huda, at_first.sweetening, 3)
    expect dates_on_board(at_first.huda) == ["Due Apr 15, 2027", "Due May 1, 2027"]

    plant = at_first.on("2027-04-17")
    expect plant.huda.send(Server.board.backlogs())
        .map(it => "{it.name} {it.overdue}/{it.unsettled}")
      == ["Sweetening 1/2", "Inlet 0/2", "Sulfur 0/1"]
    expect plant.ali.open_tab("/lessons/1").texts(css(".progress .deadline"))
      == ["Due Jun 30, 2027", "2 days overdue"]
  })
}

test "with no unit in service, nothing is overdue" {
  awaiting_inlet(at_first => {
    plant = at_first.on("2027-03-10")
    for id in [plant.inlet, plant.sweetening, plant.sulfur] { plant.retire(id) }
    expect plant.stage() is :open and dates_on_board(plant.huda) == ["Due Mar 8, 2027"]
  })
}
