// The plant's units, with their equipment.
import icons { Icon }
import ../../src/units { ListedUnit }
import ./equipment_picker { Tags }
import ./layout { Shell }
import ./unit_forms { EditUnitDialog, NewUnitDialog }

view UnitsScreen() at "/units" in Shell {
  live listed = await Server.units.list()
  var is_adding = false

  <title>"Units"</title>
  <main class="flow">
    <header>
      <hgroup>
        <h1>"Units"</h1>
        <p>"A unit's equipment decides which of its dismissals need an endorsement."</p>
      </hgroup>
      <button class="primary" on.click={@is_adding = true}>
        <Icon name={icons.plus}/>"Add a unit"
      </button>
    </header>
    if @listed.is_empty() { <p class="empty">"The plant has no units yet."</p> }
    <div class="unit-cards">
      for item in @listed.sorted_by(it => it.unit.is_retired) { <UnitCard listed={item}/> }
    </div>
    if @is_adding { <NewUnitDialog on.close={@is_adding = false}/> }
  </main>
}

view UnitCard(listed: ListedUnit) {
  live unit = listed.unit
  var is_editing = false

  <article class="card stack unit-card">
    <div class="row">
      <span class="unit-code">{@unit.code}</span>
      <h2 class="grow" dir="auto">{@unit.name}</h2>
      if @unit.is_retired { <span class="badge">"Retired"</span> }
      <button class="ghost small" aria-label="Edit {@unit.name}" on.click={@is_editing = true}>
        "Edit"
      </button>
    </div>
    if listed.equipment_names.is_empty() {
      <p class="warning">"No equipment is listed, so no dismissal of its needs an endorsement."</p>
    }
    <Tags names={listed.equipment_names}/>
    if @is_editing {
      <EditUnitDialog id={listed.id} unit={@unit} on.close={@is_editing = false}/>
    }
  </article>
}
