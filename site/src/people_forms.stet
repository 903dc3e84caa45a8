// The dialogs in which an officer invites someone, and gives them a role and a unit.
import editing { Draft }
import widgets/dialog { Dialog }
import widgets/toasts
import ../../share/roles { Role }
import ../../src/people { Person, Placement }
import ../../src/units { ListedUnit }
import ./layout { Field, FormButtons }

pub view InviteDialog(all_units: [ListedUnit], on.close) {
  var draft = Draft<Placement>.blank()

  <Dialog aria-label="Invitation" on.close={on.close()}>
    <form
      edits={edit @draft}
      key={1}
      on.submit={
        await Server.people.invite(form)
        toasts.show("The invitation is on its way.", kind: :success)
        on.close()
      }
    >
      <h2>"Invite someone"</h2>
      <Field label="Their email" name="email" type="email" required autocomplete="off"/>
      <PlacementFields placement={edit @draft} all_units={all_units}/>
      <FormButtons save="Invite" on.cancel={on.close()}/>
    </form>
  </Dialog>
}

pub view PlaceDialog(person: Person, all_units: [ListedUnit], on.close) {
  var draft =
    Draft.of(person.placement).preset((edit new) => if is_newcomer(person) { new.role.set(:crew) })

  <Dialog aria-label="Edit person" on.close={on.close()}>
    <form
      edits={edit @draft}
      key={person.id}
      on.submit={
        await Server.people.place(person.id, form)
        on.close()
      }
    >
      <h2>{person.email}</h2>
      <PlacementFields placement={edit @draft} all_units={all_units} is_me={person.is_me}/>
      <FormButtons save="Save" on.cancel={on.close()}/>
    </form>
  </Dialog>
}

view PlacementFields(
  edit placement: Draft<Placement>,
  all_units: [ListedUnit],
  is_me: Bool = false,
) {
  live chosen = @placement.role.value() else Role.crew

  <Field label="Their name" value={edit @placement.name} dir="auto" required autocomplete="off"/>
  <label>
    "Their role"
    <select value={edit @placement.role} disabled={is_me}>
      for role in Role.all { <option value={role.name}>{role.label}</option> }
    </select>
  </label>
  if @chosen.has_unit {
    <div>
      <label>
        "Their unit"
        <select value={edit @placement.unit_id}>
          <option value="">"Choose a unit"</option>
          for listed in all_units { <option value={listed.id}>{unit_label(listed)}</option> }
        </select>
      </label>
    </div>
  } else if @chosen is :officer {
    <p class="muted">"A safety officer can demote or disable any other, but not themselves."</p>
  }
}

pub fn unit_label(listed: ListedUnit) -> Text {
  if listed.unit.is_retired { "{listed.unit.name} (retired)" } else { listed.unit.name }
}

pub fn is_newcomer(person: Person) -> Bool {
  person.placement.role is :waiting and not person.is_disabled
}
