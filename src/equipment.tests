import test_tabs { css, role }
import server/scenarios
import ./account { joined, signed_in }
import ./main { play }
import ./plant { in_plant }

with scenarios

test "an officer adds and renames kinds of equipment, which are listed by name" with test_tabs {
  play(() => {
    tab = signed_in("admin").open_tab("/equipment")
    for name in ["Pump", "boiler"] {
      tab.type("New kind of equipment", name)
      tab.click("Add")
    }

    expect tab.texts(css(".kinds strong")) == ["boiler", "Pump"]
    tab.click("Rename boiler")
    tab.type("Name", "Steam boiler")
    tab.click("Save")
    expect tab.texts(css(".kinds strong")) == ["Pump", "Steam boiler"]
  })
}

test "no kind is listed twice, however it's typed" {
  play(() => {
    officer = signed_in("admin")
    _ = officer.send(Server.equipment.add("pig receiver"))
    pump = officer.send(Server.equipment.add("Pump"))
    expect officer.send(Server.equipment.add(" PUMP ")) fails e
      and e.message == "“Pump” is already on the list."
    expect officer.send(Server.equipment.rename(pump, Edit.of("Pump", "Pig Receiver"))) fails e
      and e.message == "“pig receiver” is already on the list."

    for _ in 0..2 { officer.send(Server.equipment.add_usual()) }
    expect officer.send(Server.equipment.list()).size == 13
  })
}

test "an officer who types H2S finds the H₂S detector, and can't list it a second time"
    with test_tabs {
  play(() => {
    officer = signed_in("admin")
    officer.send(Server.equipment.add_usual())
    tab = officer.open_tab("/new-lesson")
    tab.type("Equipment involved", "H2S")
    expect tab.is_visible(role(:option, "H₂S detector"))
    expect officer.send(Server.equipment.add("H2S detector")) fails e
      and e.message == "“H₂S detector” is already on the list."
  })
}

test "only an officer adds a kind" {
  play(() => {
    expect joined("ali").send(Server.equipment.add("Pump")) fails e and e.kind is :forbidden
  })
}

test "a kind can be removed, unless a unit has it or a lesson is tagged with it" with test_tabs {
  in_plant(plant => {
    _ = plant.officer.send(Server.equipment.add("Winch"))
    plant.tag(plant.flare)
    plant.give(plant.sulfur, plant.detector)
    tab = plant.officer.open_tab("/equipment")
    expect tab.texts(css(".kinds small")) == [
      "In no unit · 1 lesson",
      "In Inlet and Sulfur · 0 lessons",
      "In Inlet and Sweetening · 1 lesson",
      "In no unit · 0 lessons",
    ]
    tab.click("Remove Winch")
    expect tab.count(css(".kinds li")) == 3 and not tab.has_text(css(".kinds"), "Remove")
    for id in [plant.flare, plant.detector] {
      expect plant.officer.send(Server.equipment.remove(id)) fails e
        and e.message.contains("in use")
    }
  })
}
