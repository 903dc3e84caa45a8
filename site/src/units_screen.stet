// The plant's units, with their equipment.
import icons { Icon }
import ../../src/account
import ../../src/units { ListedUnit }
import ./equipment_picker { Tags }
import ./layout { Shell }
import ./unit_forms { EditUnitDialog, NewUnitDialog }

view UnitsScreen() at "/units" in Shell {
  live listed = await Server.units.list()
  live me = await Server.account.me()
  live may_edit = @me.role is :officer
  var is_adding = false

  <title>"Units"</title>
  <main class="flow">
    <header>
      <hgroup>
        <h1>"Units"</h1>
        <p>"A unit's equipment decides which of its dismissals need an endorsement."</p>
      </hgroup>
      if @may_edit {
        <button class="primary" on.click={@is_adding = true}>
          <Icon name={icons.plus}/>"Add a unit"
        </button>
      }
    </header>
    if @listed.is_empty() { <p class="empty">"The plant has no units yet."</p> }
    <div class="unit-cards">
      for item in @listed.sorted_by(it => it.unit.is_retired) {
        <UnitCard listed={item} may_edit={@may_edit}/>
      }
    </div>
    if @is_adding { <NewUnitDialog on.close={@is_adding = false}/> }
  </main>
}

view UnitCard(listed: ListedUnit, may_edit: Bool) {
  live unit = listed.unit
  var is_editing = false

  <article class="card stack unit-card">
    <div class="row">
      <span class="unit-code">{@unit.code}</span>
      <h2 class="grow" dir="auto">{@unit.name}</h2>
      if @unit.is_retired { <span class="badge">"Retired"</span> }
      if may_edit {
        <button class="ghost small" aria-label="Edit {@unit.name}" on.click={@is_editing = true}>
          "Edit"
        </button>
      }
    </div>
    <dl class="facts">
      <dt>"Supervised by"</dt>
      if listed.supervisors.is_empty() {
        <dd class="danger">"Nobody, so it can't reply"</dd>
      } else {
        <dd>{listed.supervisors.join(", ")}</dd>
      }
      <dt>"Crew"</dt>
      <dd>{listed.crew_count.with_noun("person", "people")}</dd>
    </dl>
    if listed.equipment_names.is_empty() {
      <p class="warning">"No equipment is listed, so its dismissals need no endorsement."</p>
    }
    <Tags names={listed.equipment_names}/>
    if @is_editing {
      <EditUnitDialog id={listed.id} unit={@unit} on.close={@is_editing = false}/>
    }
  </article>
}
