// The tags and a unit's equipment decide which dismissals need an endorsement. So a name that an
// officer has typed in the picker is never left out unless they clear it.
import test_tabs { BrowserTab, css, role }
import server/scenarios
import ./board
import ./replies { dismissal, reply }
import ./shifts { before_any_reply }

with scenarios, test_tabs

fn write_lesson(tab: BrowserTab) {
  tab.type("Title", "Flashback")
  tab.type("What happened", "The purge was cut short.")
  tab.type("What every unit should check", "Time your purge.")
}

test "a misspelled tag stops the lesson until it's mended" {
  before_any_reply(plant => {
    tab = plant.huda.open_tab("/new-lesson")
    write_lesson(tab)
    for name in ["Flare", "Pig reciever"] {
      tab.type("Equipment involved", name)
      tab.press("enter")
    }

    expect tab.address() == "/new-lesson"
    tab.click("Post to every unit")
    expect tab.address() == "/new-lesson" and tab.has_text(css("form"), "“Pig reciever”")
    expect tab.value("Equipment involved") == "Pig reciever" and tab.value("Title") == "Flashback"

    tab.type("Equipment involved", "Pig receiver")
    tab.click(role(:option, "Pig receiver"))
    tab.click("Post to every unit")
    expect plant.huda.send(Server.board.list(:everything, "", 1)).cards.map(it => it.tag_names)
      == [["Flare", "Pig receiver"], ["Pig receiver"]]
  })
}

test "a kind that's typed in full stops a unit's save until it's chosen or cleared" {
  before_any_reply(plant => {
    reply(plant.khalid, plant.sulfur, dismissal)
    tab = plant.huda.open_tab("/units")
    tab.click("Edit Sulfur")
    tab.type("Equipment in this unit", "Pig receiver")
    tab.click("Save")
    expect tab.is_visible("Edit unit") and tab.has_text(css("dialog"), "“Pig receiver”")
    expect plant.standings()[2] is :not_equipped

    is_chosen = each(true, false)
    tab.type("Equipment in this unit", if is_chosen { "Pig receiver" } else { "" })
    if is_chosen { tab.click(role(:option, "Pig receiver")) }
    tab.click("Save")
    expect tab.count(css("dialog")) == 0
    expect plant.standings()[2] == if is_chosen { :awaiting } else { :not_equipped }
  })
}
