// The tags and a unit's equipment decide which dismissals need an endorsement. So a name that an
// officer has typed in the picker is never left out unless they clear it.
import test_tabs { BrowserTab, css, role }
import server/scenarios
import ./account { sign_in_again }
import ./board { BoardPage }
import ./plant { Plant, in_plant }
import ./samples { dismissal }
import ./steps { reply }
import ./units { ListedUnit }
import ./equipment

with scenarios, test_tabs

fn write_lesson(tab: BrowserTab) {
  tab.type("Title", "Flashback")
  tab.type("What happened", "The purge was cut short.")
  tab.type("What every unit should check", "Time your purge.")
}

test "a misspelled tag stops the lesson until it's mended" {
  in_plant(plant => {
    tab = plant.huda.open_tab("/new-lesson")
    write_lesson(tab)
    for name in ["Flare", "Pig reciever"] {
      tab.type("Equipment involved", name)
      tab.press("enter")
    }

    expect tab.address() == "/new-lesson"
    tab.click("Post to every unit")
    expect tab.address() == "/new-lesson" and tab.has_text(css("form"), "“Pig reciever”")
    expect tab.value("Equipment involved") == "Pig reciever" and tab.value("Title") == "Flashback"

    tab.type("Equipment involved", "Pig receiver")
    tab.click(role(:option, "Pig receiver"))
    tab.click("Post to every unit")
    expect plant.huda.send(Server.board.list(:everything, "", 1)).cards.map(it => it.tag_names)
      == [["Flare", "Pig receiver"], ["Pig receiver"]]
  })
}

test "a kind that's typed in full stops a unit's save until it's chosen or cleared" {
  in_plant(plant => {
    reply(plant.khalid, plant.sulfur, dismissal)
    tab = plant.huda.open_tab("/units")
    tab.click("Edit Sulfur")
    tab.type("Equipment in this unit", "Pig receiver")
    tab.click("Save")
    expect tab.is_visible("Edit unit") and tab.has_text(css("dialog"), "“Pig receiver”")
    expect plant.standings()[2] is :not_equipped

    is_chosen = each(true, false)
    tab.type("Equipment in this unit", if is_chosen { "Pig receiver" } else { "" })
    if is_chosen { tab.click(role(:option, "Pig receiver")) }
    tab.click("Save")
    expect tab.count(css("dialog")) == 0
    expect plant.standings()[2] == if is_chosen { :awaiting } else { :not_equipped }
  })
}

// Each form that has a picker, and one of its other fields.
table Form    | address: Str      | opener: Str?  | picker: Str              | field: Str | button: Str {
  new_lesson  | "/new-lesson"     | none          | "Equipment involved"     | "Title"    | "Post to every unit"
  edit_lesson | "/lessons/1/edit" | none          | "Equipment involved"     | "Title"    | "Save"
  new_unit    | "/units"          | "Add a unit"  | "Equipment in this unit" | "Name"     | "Add unit"
  edit_unit   | "/units"          | "Edit Sulfur" | "Equipment in this unit" | "Name"     | "Save"
}

// Leaves the form ready to save, with Flare chosen.
fn Form.fill_in(self, plant: Plant) -> BrowserTab {
  tab = plant.huda.open_tab(@address)
  if @opener is some(opener) { tab.click(opener) }
  if self is :new_lesson { write_lesson(tab) }
  if self is :new_unit { tab.type("Short code", "UTL") }
  tab.type(@field, "My own words")
  tab.type(@picker, "Flare")
  tab.press("enter")
  tab
}

fn on_record(plant: Plant) -> (BoardPage, List<ListedUnit>) {
  (plant.huda.send(Server.board.list(:everything, "", 1)), plant.huda.send(Server.units.list()))
}

test "no form is saved while its picker has text, however it's sent, and each names that text" {
  set_time_limit(5m)
  in_plant(plant => {
    form = each(Form.all)
    before = on_record(plant)
    tab = form.fill_in(plant)

    // These match nothing, part of a kind, all of one, and one that's already chosen.
    for typed in ["مضخة", "detect", "H₂S detector", "Flare"] {
      for uses_enter in [true, false] {
        tab.type(form.picker, typed)
        tab.focus(form.field)  // This closes the list, which may be over the button.
        if uses_enter { tab.press("enter") } else { tab.click(form.button) }
        expect on_record(plant) == before and tab.has_text(css("form"), "“{typed}”")
        expect tab.value(form.picker) == typed and tab.value(form.field) == "My own words"
      }
    }

    // Spaces name nothing.
    tab.type(form.picker, " ")
    tab.focus(form.field)
    tab.click(form.button)
    expect on_record(plant) != before
  })
}

test "Enter in a picker never sends its form" {
  set_time_limit(5m)
  in_plant(plant => {
    form = each(Form.all)
    before = on_record(plant)
    tab = form.fill_in(plant)
    for key in ["shift+enter", "ctrl+enter", "enter"] {
      for typed in ["Pig reciever", ""] {
        tab.type(form.picker, typed)
        tab.focus(form.field)
        tab.press_in(form.picker, key)
        expect on_record(plant) == before
      }
    }
  })
}

test "typed text still stops the form after a chip is removed, or after signing in again" {
  in_plant(plant => {
    tab = Form.edit_unit.fill_in(plant)
    tab.type("Equipment in this unit", "Pig reciever")
    tab.focus("Name")
    if each(true, false) {
      tab.click(css(".picker *", text: "×"))
      expect not tab.is_visible("×")
    } else {
      sign_in_again(tab, "Huda", () => {})
    }

    tab.click("Save")
    expect tab.has_text(css("dialog"), "“Pig reciever”")
  })
}

test "Enter chooses a kind that's spaced as it was typed, ahead of one that isn't" {
  in_plant(plant => {
    for name in ["Knock out drum", "Knockout drum vent"] {
      _ = plant.huda.send(Server.equipment.add(name))
    }

    tab = Form.edit_unit.fill_in(plant)
    tab.type("Equipment in this unit", "knockout drum")
    expect tab.texts(role(:option)) == ["Knockout drum vent", "Knock out drum"]
    tab.press("enter")
    tab.click("Save")
    expect plant.huda.send(Server.units.list())[2].equipment_names
      == ["Flare", "Knockout drum vent"]
  })
}
