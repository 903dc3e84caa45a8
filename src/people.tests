import tasks
import test_tabs { BrowserTab, css }
import server/scenarios { TestClient, anonymous, becomes_true, checkpoint }
import ./account { email_of, joined, mailed_code, signed_in }
import ./main { play }
import ./reset
import ./units { UnitDetails }

with scenarios

// Returns someone whom the first officer has invited, and their account's id.
pub fn invited(name: Str, role: Role = :waiting, unit_id: Text? = none) -> (TestClient, Text) {
  (officer, since) = (signed_in("admin"), checkpoint())
  officer.send(Server.people.invite(Placement { name, role, unit_id }, email_of(name)))
  anonymous().send(Server.reset.set_password(mailed_code(name, since), "a-password"))
  (signed_in(name), person_named(officer, name).id)
}

pub fn person_named(officer: TestClient, name: Str) -> Person {
  everyone = officer.send(Server.people.list())
  everyone.first_where(it => it.placement.name == name) else panic("not listed")
}

pub fn reassign(officer: TestClient, name: Str, role: Role, unit_id: Text? = none) {
  person = person_named(officer, name)
  change = Edit.of(person.placement, Placement { name, role, unit_id })
  _ = officer.send(Server.people.place(person.id, change))
}

fn add_utilities(officer: TestClient) -> Text {
  officer.send(Server.units.add(UnitDetails { code: "UTL", name: "Utilities" }))
}

fn first_row(tab: BrowserTab) -> List<Text> { tab.texts(css("tbody tr:first-child td"))[..5] }

test "an officer invites a supervisor, and later disables them" with test_tabs {
  play(() => {
    (officer, since) = (signed_in("admin"), checkpoint())
    utilities = add_utilities(officer)
    office = officer.open_tab("/people")
    office.click("Invite someone")
    office.type("Their email", "omar@example.com")
    office.type("Their name", "Omar")
    office.type("Their role", "supervisor")
    office.click("Invite")
    expect office.is_visible("Choose their unit.")
    office.type("Their unit", utilities)
    office.click("Invite")
    expect first_row(office) == ["Omar", "omar@example.com", "Supervisor", "Utilities", "Invited"]

    anonymous().send(Server.reset.set_password(mailed_code("omar", since), "a-password"))
    omar = signed_in("omar")
    expect omar.send(Server.units.list())[0].supervisors == ["Omar"]
    office.click("Actions for omar@example.com")
    office.click("Disable")
    office.click("Disable account")
    expect omar.send(Server.units.list()) fails e and e.kind is :signed_out
    expect officer.send(Server.units.list())[0].supervisors.is_empty()
    expect reassign(officer, "Omar", :crew, utilities) fails e
      and e.message == "Enable their account before you give them a unit."
  })
}

test "a newcomer sees the plant once an officer gives them a unit" with test_tabs {
  play(() => {
    officer = signed_in("admin")
    utilities = add_utilities(officer)
    newcomer = joined("Ziad").open_tab("/units")
    expect newcomer.is_visible("Ask the safety officer to add you to your unit.")

    office = officer.open_tab("/people")
    expect office.has_text(css(".alert"), "1 person is waiting for a unit.")
    expect first_row(office)[..3] == ["Ziad", "ziad@example.com", "No unit yet"]
    office.click("Give ziad@example.com a unit")
    expect office.value("Their role") == "crew"
    office.type("Their unit", utilities)
    office.click("Save")
    expect becomes_true(15s, () => newcomer.is_visible("1 person"))
    expect newcomer.is_visible("Crew, Utilities") and not newcomer.is_visible("Add a unit")
  })
}

test "those who work in a retired unit wait for another" {
  play(() => {
    officer = signed_in("admin")
    utilities = add_utilities(officer)
    (omar, _) = invited("Omar", :supervisor, utilities)
    unit = copy omar.send(Server.units.list())[0].unit
    _ = officer.send(Server.units.update(utilities, Edit.of(unit, UnitDetails {
      ..unit,
      is_retired: true,
    })))

    expect omar.send(Server.units.list()) fails e and e.code == "waiting"
  })
}

test "a withdrawn invitation leaves no supervisor behind" {
  play(() => {
    officer = signed_in("admin")
    placement = Placement { name: "Omar", role: :supervisor, unit_id: add_utilities(officer) }
    officer.send(Server.people.invite(placement, "omar@example.com"))
    officer.send(Server.people.withdraw(person_named(officer, "Omar").id))
    expect officer.send(Server.units.list())[0].supervisors.is_empty()
  })
}

test "an officer can demote or disable another, even the first, but not themselves" {
  play(() => {
    ((huda, huda_id), first) = (invited("Huda", :officer), signed_in("admin"))
    reassign(huda, "Safety Officer", :waiting)
    expect first.send(Server.people.list()) fails e and e.kind is :forbidden
    huda.send(Server.people.set_disabled(person_named(huda, "Safety Officer").id, true))
    expect first.send(Server.people.list()) fails e and e.kind is :signed_out
    expect huda.send(Server.people.set_disabled(huda_id, true)) fails e and e.kind is :forbidden
    expect reassign(huda, "Huda", :waiting) fails e and e.kind is :forbidden
  })
}

test "of two officers who remove each other at once, one is left" {
  play(() => {
    ((huda, huda_id), first) = (invited("Huda", :officer), signed_in("admin"))
    first_id = person_named(huda, "Safety Officer").id
    was = Placement { name: "Huda", role: :officer }
    demotion = Edit.of(was, Placement { ..was, role: :waiting })
    answers = simulate(only: [], () => tasks.map_index(2, i => {
      if i == 0 {
        return huda.post_call(Server.people.set_disabled(first_id, true))
      }

      first.post_call(Server.people.place(huda_id, demotion))
    }))

    expect answers.count(it => it.status() == 200) == 1
    expect [huda, first].count(it => it.post_call(Server.people.list()).status() == 200) == 1
  })
}
