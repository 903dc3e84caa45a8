// The officer's list of accounts.
import fields
import icons { Icon }
import extra/data_table { DataTable, column }
import widgets/dialog
import widgets/menus { Menu, MenuItem }
import ../../src/people { Person }
import ../../src/units { ListedUnit }
import ./layout { Shell }
import ./people_forms { InviteDialog, PlaceDialog, is_newcomer, unit_label }

// A person, with the texts that the table sorts, searches and filters by.
pub data PersonRow {
  id: Text,
  name: Text,
  email: Text,
  role: Text,
  unit: Text,
  account: Text,
  is_newcomer: Bool,
}

pub PersonRow is fields.Fields

fn row_for(person: Person, all_units: [ListedUnit]) -> PersonRow {
  unit: read ListedUnit? = all_units.first_where(it => it.id == person.placement.unit_id)
  PersonRow {
    id: person.id,
    name: person.placement.name,
    email: person.email,
    role: person.placement.role.label,
    unit: if unit is some(listed) { unit_label(listed) } else { "" },
    account: account_status(person.is_disabled, person.is_invited),
    is_newcomer: is_newcomer(person),
  }
}

table account_status(is_disabled: Bool, is_invited: Bool) -> Str {
  true  | _     => "Disabled"
  false | true  => "Invited"
  false | false => "Active"
}

view PeopleScreen() at "/people" in Shell {
  live everyone = await Server.people.list()
  live all_units = await Server.units.list()
  live newcomers = @everyone.filter(is_newcomer)
  var is_inviting = false
  var editing_id: Text? = none

  <title>"People"</title>
  <main class="flow">
    <header>
      <hgroup><h1>"People"</h1><p>"Who works in each unit, and who answers for it."</p></hgroup>
      <button class="primary" on.click={@is_inviting = true}>
        <Icon name={icons.user_plus}/>"Invite someone"
      </button>
    </header>
    if not @newcomers.is_empty() {
      <p class="alert warning">
        "{@newcomers.size.with_noun("person is", "people are")} waiting for a unit. Anyone can make an account, so check their address first."
      </p>
    }
    <PeopleTable everyone={@everyone} all_units={@all_units} on.choose={@editing_id = value}/>
    if @is_inviting {
      <InviteDialog all_units={@all_units} on.close={@is_inviting = false}/>
    }
    if @everyone.first_where(it => it.id == @editing_id) is some(person) {
      <PlaceDialog person={person} all_units={@all_units} on.close={@editing_id = none}/>
    }
  </main>
}

view PeopleTable(everyone: [Person], all_units: [ListedUnit], on.choose: Text) {
  live columns = [
    column("name", "Name"),
    column("email", "Email"),
    column("role", "Role", filter: true),
    column("unit", "Unit", filter: true),
    column("account", "Account"),
    data_table.actions_column("Actions"),
  ]
  live newcomers_first = everyone.sorted_by(
    it => (it.is_disabled, it.placement.role is not :waiting, it.placement.name[..])
  )
  live rows = @newcomers_first.map(person => row_for(person, all_units))
  live table = data_table.table(@rows, row => row.id, @columns)

  <DataTable table={@table} label="People">
    view cell(row, field) {
      if field == "unit" and row.is_newcomer {
        <button class="small" aria-label="Give {row.email} a unit" on.click={on.choose(row.id)}>
          "Give a unit"
        </button>
      } else if field != "actions" {
        "{@table.cell_text(row, field)}"
      } else if everyone.first_where(it => it.id == row.id) is some(person) {
        <PersonMenu person={person} on.choose={on.choose(person.id)}/>
      }
    }
  </DataTable>
}

view PersonMenu(person: Person, on.choose) {
  action disable() {
    skip if running

    detail = "They're signed out and lose their post. What they wrote and endorsed stays."
    if await dialog.confirm(
      "Disable {person.placement.name}?",
      detail,
      accept: "Disable account",
      is_destructive: true,
    ) {
      await Server.people.set_disabled(person.id, true)
    }
  }

  <Menu class="ghost icon" aria-label="Actions for {person.email}">
    view label() { <Icon name={icons.ellipsis}/> }
    <MenuItem on.click={on.choose()}>"Edit name, role or unit"</MenuItem>
    if person.is_disabled {
      <MenuItem on.click={await Server.people.set_disabled(person.id, false)}>"Enable"</MenuItem>
    } else if person.is_invited {
      <MenuItem on.click={await Server.people.withdraw(person.id)}>"Withdraw invitation"</MenuItem>
    } else if not person.is_me {
      <MenuItem on.click={disable()}>"Disable"</MenuItem>
    }
  </Menu>
}
