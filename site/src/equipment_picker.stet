// Choosing kinds of equipment, and showing the ones that were chosen.
import editing { Draft }
import widgets/combobox { MultiSelect, Option }
import ../../share/spelling
import ../../src/equipment

// `ids` is the part of a form's draft that holds the choice.
pub view EquipmentPicker(label: Str, hint: Str, edit ids: Draft<List<Text>>) {
  live kinds = Server.equipment.list()
  live options = (@kinds else []).map(kind => Option { value: kind.id, label: kind.name })
  var typed = ""

  // Enter chooses the first, so a kind that's spaced as it was typed comes before any twin.
  live found = @options
    .filter(it => spelling.joined(it.label).contains(spelling.joined(@typed)))
    .sorted_by(it => not spelling.plain(it.label).contains(spelling.plain(@typed)))

  // The draft has only what was chosen, so a save would drop whatever is still in the box.
  live problem: Text? = if spelling.says_something(@typed) {
    "“{@typed.trim()}” hasn't been chosen. Choose it from the list, or clear it."
  } else {
    none
  }

  fn option_for(id: Str) -> Option {
    @options.first_where(it => it.value == id) else Option { value: id, label: "(removed)" }
  }

  <div
    class="picker"
    form-part={edit @ids}
    on.keydown={if event.key == "Enter" and event.in_text_field { event.prevent_default() }}
  >
    <label for="equipment">{label}</label>
    if @kinds is not none {
      <MultiSelect
        id="equipment"
        placeholder="Type to search"
        no_options="Nothing matches. New kinds are added on the Equipment screen."
        chosen={(@ids.value() else []).map(id => option_for(id))}
        options={@found}
        on.search={@typed = value}
        on.change={@ids.set(value.map(it => it.value))}
      />
    }
    // A form only heeds the problem of an input that stands for one of its parts.
    <input type="hidden" form-part={edit @ids} form-problem={@problem}/>
    <small class="muted">{hint}</small>
  </div>
}

pub view Tags(names: [Text]) {
  <span class="tags">
    for name in names { <span class="tag" dir="auto">{name}</span> }
  </span>
}
