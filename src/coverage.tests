// An endorsement covers only the tagged equipment that its author saw.
import test_tabs { css }
import server/scenarios { kill, start }
import ./replies { endorse }
import ./shifts { ShiftPlant, in_shift_plant }

with scenarios, test_tabs

fn endorse_both(plant: ShiftPlant) {
  endorse(plant.khalid, plant.inlet, 0)
  endorse(plant.khalid, plant.sweetening, 1)
  expect plant.stage() is :complete
}

test "a new tag reopens a lesson, until the same peer endorses again" {
  in_shift_plant(plant => {
    endorse_both(plant)
    plant.tag(plant.detector)
    expect plant.stage() is :open and plant.standings() == [:awaiting, :endorsed, :not_equipped]
    tab = plant.khalid.open_tab("/")
    expect tab.texts(css(".to-do strong")) == ["Review Inlet's dismissal"]
    tab.visit("/lessons/1")
    expect tab.texts(css("[aria-label=Inlet] .review.lapsed strong")) == ["Endorsed by Khalid"]
    expect tab.texts(css(".uncovered")) == ["Doesn't cover H₂S detector."]
    expect tab.texts(css(".endorsers")) == ["Can be endorsed by Noura, Sara, or Khalid."]

    tab.click("Challenge Inlet's dismissal")
    expect tab.is_visible("This takes back your endorsement.")
    tab.click("Cancel")
    tab.click("Endorse Inlet's dismissal")
    tab.click("Endorse these words")
    expect plant.stage() is :complete
    expect tab.texts(css("[aria-label=Inlet] .review strong"))
      == ["Endorsed by Khalid (replaced)", "Endorsed by Khalid"]
    expect tab.count(css(".uncovered")) == 1 and not tab.is_visible("Endorse Inlet's dismissal")
  })
}

test "new equipment reopens a lesson only if it's tagged, and only while the unit has it" {
  in_shift_plant(plant => {
    endorse_both(plant)
    plant.tag(plant.flare)
    plant.give(plant.sweetening, plant.detector)
    expect plant.stage() is :complete
    plant.give(plant.sweetening, plant.flare)
    kill()
    start([])
    expect plant.stage() is :open and plant.standings() == [:endorsed, :awaiting, :not_equipped]
    expect plant.reply_of(plant.sweetening).wordings[0].reviews[0].uncovered == ["Flare"]
    plant.take_off(plant.sweetening, plant.flare)
    expect plant.stage() is :complete
  })
}
