// What an officer still has to do before every unit can answer a lesson.
import icons { Icon }
import ../../src/equipment
import ../../src/units

pub view SetupCard() {
  live kinds = Server.equipment.list()
  live listed = Server.units.list()

  has_kinds = not (@kinds else return).is_empty()
  in_service = (@listed else return).filter(it => not it.unit.is_retired)
  is_staffed = not in_service.is_empty() and in_service.all(it => not it.supervisors.is_empty())

  if has_kinds and is_staffed { return }

  <div class="card stack setup">
    <h2>"Set up the plant"</h2>
    <ol class="plain-list">
      <Step href="/equipment" is_done={has_kinds}>"List the kinds of equipment"</Step>
      <Step href="/units" is_done={not in_service.is_empty()}>
        "Add the units, with the equipment that each has"
      </Step>
      <Step href="/people" is_done={is_staffed}>"Give every unit a supervisor"</Step>
    </ol>
  </div>
}

view Step(is_done: Bool, children: view(), ...a) {
  <li class.success={is_done}>
    <Icon name={if is_done { icons.circle_check } else { icons.circle_dashed }}/>
    <a ...>children()</a>
    if is_done { <span class="sr-only">"Done"</span> }
  </li>
}
