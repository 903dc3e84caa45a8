import test_tabs { css }
import server/scenarios
import ./account { joined, signed_in }
import ./main { play }

with scenarios

test "an officer adds and renames kinds of equipment, which are listed by name" with test_tabs {
  play(() => {
    tab = signed_in("admin").open_tab("/equipment")
    for name in ["Pump", "boiler"] {
      tab.type("New kind of equipment", name)
      tab.click("Add")
    }

    expect tab.texts(css(".kinds strong")) == ["boiler", "Pump"]
    tab.click("Rename boiler")
    tab.type("Name", "Steam boiler")
    tab.click("Save")
    expect tab.texts(css(".kinds strong")) == ["Pump", "Steam boiler"]
  })
}

test "no kind is listed twice, however it's typed" {
  play(() => {
    officer = signed_in("admin")
    _ = officer.send(Server.equipment.add("pig receiver"))
    pump = officer.send(Server.equipment.add("Pump"))
    expect officer.send(Server.equipment.add(" PUMP ")) fails e
      and e.message == "“Pump” is already on the list."
    expect officer.send(Server.equipment.rename(pump, Edit.of("Pump", "Pig Receiver"))) fails e
      and e.message == "“pig receiver” is already on the list."

    for _ in 0..2 { officer.send(Server.equipment.add_usual()) }
    expect officer.send(Server.equipment.list()).size == 13
  })
}

test "only an officer adds a kind" {
  play(() => {
    expect joined("ali").send(Server.equipment.add("Pump")) fails e and e.kind is :forbidden
  })
}
