// The dialogs in which an officer adds a unit and edits one.
import editing { Draft }
import widgets/dialog { Dialog }
import ../../src/units { UnitDetails }
import ./equipment_picker { EquipmentPicker }
import ./layout { Field, FormButtons }

pub view NewUnitDialog(on.close) {
  var draft = Draft<UnitDetails>.blank()

  <Dialog aria-label="New unit" on.close={on.close()}>
    <form
      edits={edit @draft}
      key={1}
      on.submit={
        _ = await Server.units.add(form)
        on.close()
      }
    >
      <h2>"New unit"</h2>
      <p class="muted">"It has to answer every lesson, including those that are complete today."</p>
      <UnitFields unit={edit @draft}/>
      <FormButtons save="Add unit" on.cancel={on.close()}/>
    </form>
  </Dialog>
}

pub view EditUnitDialog(id: Text, unit: UnitDetails, on.close) {
  var draft = Draft.of(unit)

  <Dialog aria-label="Edit unit" on.close={on.close()}>
    <form
      edits={edit @draft}
      key={id}
      on.submit={
        await Server.units.update(id, form)
        on.close()
      }
    >
      <h2>"Edit unit"</h2>
      <UnitFields unit={edit @draft}/>
      <label>
        <input type="checkbox" checked={edit @draft.is_retired}/>
        "Retired, so no lesson waits for it"
      </label>
      <FormButtons save="Save" on.cancel={on.close()}/>
    </form>
  </Dialog>
}

view UnitFields(edit unit: Draft<UnitDetails>) {
  <Field label="Name" value={edit @unit.name} placeholder="Sulfur Recovery" dir="auto" required/>
  <Field label="Short code" value={edit @unit.code} placeholder="SRU" required/>
  <EquipmentPicker
    label="Equipment in this unit"
    hint="Adding a kind reopens any lesson about it that this unit dismissed, unless an endorsement covers that kind."
    ids={edit @unit.equipment}
  />
}
