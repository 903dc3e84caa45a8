// An endorsement covers only the tagged equipment that its author saw.
import calls { Seen }
import test_tabs { css }
import server/scenarios { kill, start, wait }
import ./plant { Plant }
import ./replies { Subject }
import ./steps { endorse }
import ./stories { after_dismissals }

with scenarios, test_tabs

fn endorse_both(plant: Plant) {
  endorse(plant.khalid, plant.inlet, 0)
  endorse(plant.khalid, plant.sweetening, 1)
  expect plant.stage() is :complete
}

test "a new tag reopens a lesson, until the same peer endorses again" {
  after_dismissals(plant => {
    endorse_both(plant)
    plant.tag(plant.detector)
    expect plant.stage() is :open and plant.standings() == [:awaiting, :endorsed, :not_equipped]
    tab = plant.khalid.open_tab("/")
    expect tab.texts(css(".to-do strong")) == ["Review Inlet's dismissal"]
    tab.visit("/lessons/1")
    expect tab.has_text(css(".signed"), "Corrected by Huda")
    expect tab.texts(css("[aria-label=Inlet] .review.lapsed strong")) == ["Endorsed by Khalid"]
    expect tab.texts(css(".uncovered")) == ["Doesn't cover H₂S detector."]
    expect tab.texts(css(".endorsers")) == ["Can be endorsed by Noura, Sara, or Khalid."]

    tab.click("Challenge Inlet's dismissal")
    expect tab.is_visible("This takes back your endorsement.")
    tab.click("Cancel")
    tab.click("Endorse Inlet's dismissal")
    tab.click("Endorse these words")
    expect plant.stage() is :complete
    expect tab.texts(css("[aria-label=Inlet] .review strong"))
      == ["Endorsed by Khalid (replaced)", "Endorsed by Khalid"]
    expect tab.count(css(".uncovered")) == 1 and not tab.is_visible("Endorse Inlet's dismissal")
  })
}

test "new equipment reopens a lesson only if it's tagged, and only while the unit has it" {
  after_dismissals(plant => {
    endorse_both(plant)
    plant.tag(plant.flare)
    plant.give(plant.sweetening, plant.detector)
    expect plant.stage() is :complete
    plant.give(plant.sweetening, plant.flare)
    kill()
    start([])
    expect plant.stage() is :open and plant.standings() == [:endorsed, :awaiting, :not_equipped]
    expect plant.reply_of(plant.sweetening).wordings[0].reviews[0].uncovered == ["Flare"]
    plant.take_off(plant.sweetening, plant.flare)
    expect plant.stage() is :complete
    expect plant.noura.open_tab("/lessons/1").texts(css("[aria-label=Sweetening] .unit-edit"))
      == ["Huda took Flare off the unit, Mar 1, 2027, 12:00 PM"]
  })
}

test "a tag that's added under an open review stops the first press, and keeps the note" {
  after_dismissals(plant => {
    tab = plant.khalid.open_tab("/lessons/1")
    tab.click("Endorse Inlet's dismissal")
    tab.type("What you checked (optional)", "I tried the door.")
    plant.tag(plant.detector)
    wait(each(0s, 10s))
    tab.click("Endorse these words")
    expect plant.reply_of(plant.inlet).wordings[0].reviews.is_empty()
    expect tab.has_text(css("dialog"), "Has the tagged equipment: H₂S detector, Pig receiver")
    expect tab.value("What you checked (optional)") == "I tried the door."
    tab.click("Endorse these words")
    expect plant.standings()[0] is :endorsed
    expect plant.reply_of(plant.inlet).wordings[0].reviews.map(it => it.note)
      == ["I tried the door."]
  })
}

table Event          | stops_verdict: Bool {
  gains_tagged_kind  | true
  loses_tagged_kind  | true
  gains_other_kind   | false
  other_unit_changes | false
  tags_are_reordered | false
}

test "a verdict is stopped once if the unit's tagged equipment has changed, and only then" {
  set_time_limit(3m)
  after_dismissals(plant => {
    plant.tag(plant.detector)
    event = each(Event.all)
    if event is not :gains_other_kind { plant.tag(plant.flare) }
    tab = plant.khalid.open_tab("/lessons/1")
    match event {
      :gains_tagged_kind | :gains_other_kind => plant.give(plant.inlet, plant.flare)
      :loses_tagged_kind => plant.take_off(plant.inlet, plant.detector)
      :other_unit_changes => plant.give(plant.sweetening, plant.flare)
      :tags_are_reordered => plant.edit_lesson(it => it.tags.reverse())
    }

    wait(10s)
    (opener, field, button) = each(
      ("Endorse Inlet's dismissal", "What you checked (optional)", "Endorse these words"),
      ("Challenge Inlet's dismissal", "Why you disagree", "Send challenge"),
    )
    tab.click(opener)
    tab.type(field, "My own words.")
    if event.stops_verdict {
      tab.click(button)
      expect plant.standings()[0] is :awaiting and tab.screen().contains("changed since")
    }

    tab.click(button)
    expect plant.reply_of(plant.inlet).wordings[0].reviews.map(it => it.note) == ["My own words."]
  })
}

test "a verdict is stopped once even if it was the new equipment that brought its button" {
  after_dismissals(plant => {
    endorse(plant.sara, plant.inlet, 0)
    plant.tag(plant.flare)
    tab = plant.sara.open_tab("/lessons/1")
    (name, unit_id) = each(("Inlet", plant.inlet), ("Sulfur", plant.sulfur))
    expect not tab.is_visible("Endorse {name}'s dismissal")
    plant.give(unit_id, plant.flare)
    wait(10s)
    tab.click("Endorse {name}'s dismissal")
    tab.click("Endorse these words")
    expect plant.reply_of(unit_id).standing is :awaiting
    tab.click("Endorse these words")
    expect plant.reply_of(unit_id).standing is :endorsed
  })
}

test "a caller can't endorse ahead, for equipment that the unit doesn't have yet" {
  after_dismissals(plant => {
    plant.tag(plant.flare)
    ahead = Seen.of(Subject { position: 0, kinds: [plant.receiver, plant.flare].sorted() })
    expect plant.khalid.send(Server.replies.review(1, plant.inlet, ahead, :endorsed, "")) fails e
      and e.message.contains("equipment has changed")
  })
}
