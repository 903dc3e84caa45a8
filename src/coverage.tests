// An endorsement covers only the tagged equipment that its author saw.
import calls { Seen }
import test_tabs { css }
import server/scenarios { kill, start, wait }
import ./plant { Plant }
import ./replies
import ./steps { endorse }
import ./stories { after_dismissals }
import ./subjects { Subject }

with scenarios, test_tabs

fn endorse_both(plant: Plant) {
  endorse(plant.khalid, plant.inlet, 0)
  endorse(plant.khalid, plant.sweetening, 1)
  expect plant.stage() is :complete
}

test "a new tag reopens a lesson, until the same peer endorses again" {
  after_dismissals(plant => {
    endorse_both(plant)
    plant.tag(plant.detector)
    expect plant.stage() is :open and plant.standings() == [:awaiting, :endorsed, :not_equipped]
    tab = plant.khalid.open_tab("/")
    expect tab.texts(css(".to-do strong")) == ["Review Inlet's dismissal"]
    tab.visit("/lessons/1")
    expect tab.has_text(css(".signed"), "Corrected by Huda")
    expect tab.texts(css("[aria-label=Inlet] .review.lapsed strong")) == ["Endorsed by Khalid"]
    expect tab.texts(css(".uncovered")) == ["Doesn't cover H₂S detector."]
    expect tab.texts(css(".endorsers")) == ["Can be endorsed by Noura, Sara, or Khalid."]

    tab.click("Challenge Inlet's dismissal")
    expect tab.is_visible("This takes back your endorsement.")
    tab.click("Cancel")
    tab.click("Endorse Inlet's dismissal")
    tab.click("Endorse these words")
    expect plant.stage() is :complete
    expect tab.texts(css("[aria-label=Inlet] .review strong"))
      == ["Endorsed by Khalid (replaced)", "Endorsed by Khalid"]
    expect tab.count(css(".uncovered")) == 1 and not tab.is_visible("Endorse Inlet's dismissal")
  })
}

test "new equipment reopens a lesson only if it's tagged, and only while the unit has it" {
  after_dismissals(plant => {
    endorse_both(plant)
    plant.tag(plant.flare)
    plant.give(plant.sweetening, plant.detector)
    expect plant.stage() is :complete
    plant.give(plant.sweetening, plant.flare)
    kill()
    start([])
    expect plant.stage() is :open and plant.standings() == [:endorsed, :awaiting, :not_equipped]
    expect plant.reply_of(plant.sweetening).wordings[0].reviews[0].uncovered == ["Flare"]
    plant.take_off(plant.sweetening, plant.flare)
    expect plant.stage() is :complete
    expect plant.noura.open_tab("/lessons/1").texts(css("[aria-label=Sweetening] .unit-edit"))
      == ["Huda took Flare off the unit, Mar 1, 2027, 12:00 PM"]
  })
}

test "a caller can't endorse ahead, for equipment that the unit doesn't have yet" {
  after_dismissals(plant => {
    plant.tag(plant.flare)
    ahead = Seen.of(Subject { position: 0, kinds: [plant.receiver, plant.flare].sorted() })
    expect plant.khalid.send(Server.replies.review(1, plant.inlet, ahead, :endorsed, "")) fails e
      and e.message.contains("equipment has changed")
  })
}
