// Choosing kinds of equipment, and showing the ones that were chosen.
import editing { Draft }
import widgets/combobox { MultiSelect, Option }
import ../../share/spelling
import ../../src/equipment

// `ids` is the part of a form's draft that holds the choice.
pub view EquipmentPicker(label: Str, hint: Str, edit ids: Draft<List<Text>>) {
  live kinds = Server.equipment.list()
  live options = (@kinds else []).map(kind => Option { value: kind.id, label: kind.name })
  var typed = ""

  fn option_for(id: Str) -> Option {
    @options.first_where(it => it.value == id) else Option { value: id, label: "(removed)" }
  }

  <div class="picker" form-part={edit @ids}>
    <label for="equipment">{label}</label>
    if @kinds is not none {
      <MultiSelect
        id="equipment"
        placeholder="Type to search"
        no_options="Nothing matches. New kinds are added on the Equipment screen."
        chosen={(@ids.value() else []).map(id => option_for(id))}
        options={@options.filter(it => spelling.plain(it.label).contains(spelling.plain(@typed)))}
        on.search={@typed = value}
        on.change={@ids.set(value.map(it => it.value))}
      />
    }
    <small class="muted">{hint}</small>
  </div>
}

pub view Tags(names: [Text]) {
  <span class="tags">
    for name in names { <span class="tag" dir="auto">{name}</span> }
  </span>
}
