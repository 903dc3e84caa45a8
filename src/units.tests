import test_tabs { css, role }
import server/scenarios
import ./account { signed_in }
import ./main { play }
import ./plant { add_unit, set_up_plant }

with scenarios

test "an officer adds a unit, changes its equipment and retires it" with test_tabs {
  play(() => {
    officer = signed_in("admin")
    officer.send(Server.equipment.add_usual())
    tab = officer.open_tab("/units")
    expect tab.is_visible("The plant has no units yet.")
    tab.click("Add a unit")
    tab.type("Name", "Sulfur Recovery")
    tab.type("Short code", "SRU")
    for name in ["Sulfur pit", "Fired heater"] {
      tab.type("Equipment in this unit", name)
      tab.click(role(:option, name))
    }

    tab.click("Add unit")
    expect tab.texts(css(".tag")) == ["Fired heater", "Sulfur pit"]

    tab.click("Edit Sulfur Recovery")
    tab.press_in("Equipment in this unit", "backspace")
    tab.click("Retired, so no lesson waits for it")
    tab.click("Save")
    expect tab.texts(css(".tag")) == ["Sulfur pit"] and tab.is_visible("Retired")
  })
}

test "a unit needs a name and a code of its own, and equipment that's on the list" {
  play(() => {
    officer = signed_in("admin")
    _ = officer.send(Server.units.add(UnitDetails { code: "UTL", name: "Utilities" }))
    (unit, refusal) = each(
      (UnitDetails { code: "utl", name: "Steam" }, "Utilities already has that code."),
      (UnitDetails { code: "U2", name: "utilities " }, "Another unit already has that name."),
      (
        UnitDetails { code: "U2", name: "Steam", equipment: ["made-up"] },
        "That kind of equipment is no longer on the plant's list.",
      ),
    )
    expect officer.send(Server.units.add(unit)) fails e and e.message == refusal
  })
}

test "an officer is led through setting up, until every unit has a supervisor" with test_tabs {
  play(() => {
    officer = signed_in("admin")
    steps_left = css(".setup li:not(.success) a")
    expect officer.open_tab("/").count(steps_left) == 3
    _ = set_up_plant()
    tab = officer.open_tab("/")
    expect not tab.is_visible("Set up the plant")
      and tab.is_visible("No lesson is waiting for an answer.")
    _ = add_unit(officer, "UTL", "Utilities", [])
    expect officer.open_tab("/").texts(steps_left) == ["Give every unit a supervisor"]
  })
}

test "each unit's card has its supervisors and the size of its crew" with test_tabs {
  play(() => {
    tab = set_up_plant().ali.open_tab("/units")
    expect tab.texts(css(".facts dd"))
      == ["Faisal, Majed", "2 people", "Noura, Sara", "1 person", "Khalid", "0 people"]
  })
}
