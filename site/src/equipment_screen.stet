// The officer's list of the kinds of equipment.
import editing { Draft }
import locale
import ../../src/equipment { Kind, Usage }
import ./layout { Shell }

view EquipmentScreen() at "/equipment" in Shell {
  live kinds = await Server.equipment.usage()

  <title>"Equipment"</title>
  <main class="flow narrow">
    <hgroup>
      <h1>"Equipment"</h1>
      <p>"The kinds that a unit can have, and that a lesson can be tagged with."</p>
    </hgroup>
    <NewKindForm/>
    if @kinds.is_empty() {
      <div class="empty">
        <p>"Nothing is listed yet."</p>
        <button on.click={await Server.equipment.add_usual()}>
          "Add a gas plant's usual kinds"
        </button>
      </div>
    }
    <ul class="list kinds">
      for usage in @kinds key usage.kind.id { <KindRow usage={usage}/> }
    </ul>
  </main>
}

view NewKindForm() {
  <form
    class="row"
    key={1}
    on.submit={
      _ = await Server.equipment.add(form)
      form.reset()
    }
  >
    <div class="grow">
      <input
        name="name"
        aria-label="New kind of equipment"
        placeholder="Such as Slug catcher"
        required
      />
    </div>
    <button class="primary">"Add"</button>
  </form>
}

view KindRow(usage: Usage) {
  live kind = usage.kind
  live owners = if usage.unit_names.is_empty() { "no unit" } else { locale.list(usage.unit_names) }
  var is_renaming = false

  <li tabindex="-1">
    if @is_renaming {
      <RenameForm kind={@kind} on.close={@is_renaming = false}/>
    } else {
      <div>
        <strong>{@kind.name}</strong>
        <small>"In {@owners} · {usage.lesson_count.with_noun("lesson", "lessons")}"</small>
      </div>
      if usage.may_remove {
        <button
          class="ghost small"
          aria-label="Remove {@kind.name}"
          on.click={await Server.equipment.remove(@kind.id)}
        >
          "Remove"
        </button>
      }
      <button class="ghost small" aria-label="Rename {@kind.name}" on.click={@is_renaming = true}>
        "Rename"
      </button>
    }
  </li>
}

view RenameForm(kind: Kind, on.close) {
  var draft = Draft.of(kind.name)

  <form
    class="row grow"
    edits={edit @draft}
    key={kind.id}
    on.submit={
      await Server.equipment.rename(kind.id, form)
      on.close()
    }
  >
    <div class="grow"><input aria-label="Name" value={edit @draft} required autofocus/></div>
    <button class="primary">"Save"</button>
    <button type="button" on.click={on.close()}>"Cancel"</button>
  </form>
}
