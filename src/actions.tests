import calls { Seen }
import test_tabs { css }
import server/scenarios { TestClient }
import ./board
import ./lessons
import ./samples { dismissal, lesson_about, plan_for, sound_change }
import ./steps { accept, reply, send_back }
import ./stories { agree_on_plan, awaiting_inlet }

with scenarios, test_tabs

fn rows_for(reader: TestClient) -> List<Text> {
  tab = reader.open_tab("/actions")
  cells = tab.texts(css("tbody tr:has(a) td"))
  tab.close()
  cells.chunks(6).map(it => it.join(" | "))
}

test "each person sees the plans that they may read, until a unit retires or a lesson is withdrawn" {
  awaiting_inlet(plant => {
    expect plant.huda.open_tab("/actions").is_visible("There are no plans to follow.")
    reply(plant.majed, plant.inlet, plan_for())
    theirs = plan_for("2027-04-15", text: "Weld it.", meanwhile: "A padlock.", responsible: "Omar")
    reply(plant.noura, plant.sweetening, theirs, was: dismissal)
    accept(plant.huda, plant.inlet, 2, "Order it now.")
    accept(plant.huda, plant.sweetening, 3, "Ask Ziad.")
    inlet = "L-001 Door opened | Inlet | The maintenance planner | Jun 30, 2027 | Plan agreed | Jun 30, 2027"
    sweetening = "L-001 Door opened | Sweetening | Omar | Apr 15, 2027 | Plan agreed | Apr 15, 2027"
    for reader in [plant.huda, plant.khalid] { expect rows_for(reader) == [sweetening, inlet] }

    expect rows_for(plant.ali) == [inlet]
    screens =
      ["/", "/lessons/1", "/actions", "/units"].map(it => plant.ali.open_tab(it).screen()).join(" ")
    expect screens.contains("Order it now.")
    for secret in ["Weld", "padlock", "Omar", "Ziad"] {
      expect not screens.contains(secret)
      expect plant.ali.send(Server.board.list(:everything, secret, 1)).cards.is_empty()
    }

    plant.retire(plant.sweetening)
    expect rows_for(plant.huda) == [inlet] and "{plant.progress().due}" == "2027-06-30"
    expect send_back(plant.huda, plant.sweetening, 3) fails e and e.message.contains("retired")
    plant.withdraw()
    expect rows_for(plant.huda).is_empty()
    expect send_back(plant.huda, plant.inlet, 2) fails e and e.message.contains("withdrawn")
  })
}

test "a row is overdue by its unit's deadline, and goes when the plan becomes a change" {
  awaiting_inlet(at_first => {
    agree_on_plan(at_first)
    plant = at_first.on("2027-07-01")
    start = "L-001 Door opened | Inlet | The maintenance planner"
    expect rows_for(plant.huda) == ["{start} | Jun 30, 2027 | Plan agreed | Jun 30, 2027 Overdue"]
    reply(plant.majed, plant.inlet, plan_for("2027-09-30"), was: plan_for())
    expect rows_for(plant.huda) == ["{start} | Sep 30, 2027 | To be checked | Jun 30, 2027 Overdue"]
    send_back(plant.huda, plant.inlet, 3)
    expect rows_for(plant.huda) == ["{start} | Sep 30, 2027 | Sent back | Jun 30, 2027 Overdue"]
    reply(plant.majed, plant.inlet, sound_change, was: plan_for("2027-09-30"))
    expect rows_for(plant.huda).is_empty()
  })
}

test "rows go by target, then by lesson, then by the unit's age, and each links to its reply" {
  awaiting_inlet(plant => {
    _ = plant.huda.send(Server.lessons.post(lesson_about("Hose", [plant.flare])))
    reply(plant.khalid, plant.sulfur, plan_for("2027-06-29"), number: 2)
    reply(plant.majed, plant.inlet, plan_for(), number: 2)
    reply(plant.khalid, plant.sulfur, plan_for(), was: dismissal)
    reply(plant.noura, plant.sweetening, plan_for(), was: dismissal)
    tab = plant.huda.open_tab("/")
    tab.click("Actions")
    links = [1, 2, 3, 4].map(n => tab.attribute(css("tbody tr:nth-child({n}) a"), "href") else "")
    expect links
      == [(2, plant.sulfur), (1, plant.sweetening), (1, plant.sulfur), (2, plant.inlet)].map(
        ((number, id)) => "/lessons/{number}#unit-{id}"
      )
  })
}
