// Nobody's first press acts on words that were replaced while they had them open, whatever else
// happened meanwhile.
import test_tabs { BrowserTab, css }
import server/scenarios { wait }
import ./account { sign_in_again }
import ./plant { Plant, in_plant }
import ./responses { Answer }
import ./samples { day, dismissal, plan_for, sound_change, weak_change }
import ./steps { accept, reply, send_back }

with scenarios, test_tabs

const note_field = "What you checked (optional)"
const note = "End of March is fine."

fn open_plan_to_accept(plant: Plant) -> BrowserTab {
  reply(plant.majed, plant.inlet, plan_for("2027-03-31"))
  tab = plant.huda.open_tab("/lessons/1")
  tab.click("Accept Inlet's reply")
  tab.type(note_field, note)
  tab
}

fn put_off_plan(plant: Plant) {
  reply(plant.majed, plant.inlet, plan_for("2028-03-31"), was: plan_for("2027-03-31"))
  wait(10s)
}

fn expect_stop(plant: Plant, tab: BrowserTab) {
  tab.click("Accept these words")
  inlet = plant.progress().statuses[0]
  expect inlet.standing is :to_be_checked and inlet.deadline == day("2027-03-08")
  expect tab.has_text(css("dialog"), "changed since") and tab.value(note_field) == note
}

fn expect_agreement(plant: Plant, tab: BrowserTab, deadline: Str) {
  tab.click("Accept these words")
  inlet = plant.progress().statuses[0]
  expect inlet.standing is :plan_agreed and inlet.deadline == day(deadline)
  expect plant.reply_of(plant.inlet).wordings.last()?.checks.map(it => it.note) == [note]
}

test "a plan that's sent back and put off under an open dialog isn't agreed unread" {
  in_plant(plant => {
    tab = open_plan_to_accept(plant)
    send_back(plant.officer, plant.inlet, 0)
    wait(10s)
    put_off_plan(plant)
    expect_stop(plant, tab)
    expect_agreement(plant, tab, "2028-03-31")
  })
}

test "a change that's accepted and then gains a tag under an open dialog isn't verified unread" {
  in_plant(plant => {
    reply(plant.majed, plant.inlet, weak_change)
    tab = plant.huda.open_tab("/lessons/1")
    tab.click("Accept Inlet's reply")
    tab.type(note_field, note)
    accept(plant.officer, plant.inlet, 0)
    wait(10s)
    plant.tag(plant.detector)
    wait(10s)
    expect_stop(plant, tab)
    tab.click("Accept these words")
    expect plant.standings()[0] is :verified
  })
}

test "a plan that's put off while its officer is signed out isn't agreed unread" {
  in_plant(plant => {
    tab = open_plan_to_accept(plant)
    is_put_off = each(false, true)
    sign_in_again(tab, "Huda", () => if is_put_off { put_off_plan(plant) })
    if is_put_off { expect_stop(plant, tab) }
    expect_agreement(plant, tab, if is_put_off { "2028-03-31" } else { "2027-03-31" })
  })
}

type Reworded = before_opening | before_typing | while_typing | before_starting_over | signed_out

// The colleague changes only the kind of answer, so the form has no clash to ask about.
test "a reply is stopped just once if a colleague has reworded the unit's, whenever that was" {
  set_time_limit(2m)
  in_plant(plant => {
    reply(plant.majed, plant.inlet, weak_change)
    tab = plant.faisal.open_tab("/lessons/1")
    theirs = Answer { ..weak_change, stance: :dismissed }
    reworded = each(Reworded.all)
    if reworded is not :before_opening { tab.click("Reword") }
    if reworded is :while_typing | :before_starting_over { tab.type("What we changed", "My own") }
    if reworded is :signed_out {
      sign_in_again(tab, "Faisal", () => reply(plant.majed, plant.inlet, theirs, was: weak_change))
    } else {
      reply(plant.majed, plant.inlet, theirs, was: weak_change)
      wait(10s)
    }

    if reworded is :before_starting_over { tab.click("Cancel") }
    if reworded is :before_opening | :before_starting_over { tab.click("Reword") }
    tab.type("Why it can't happen here", "My own words.")
    tab.click("Send reply")
    expect plant.reply_of(plant.inlet).wordings.last()?.answer == theirs
    expect tab.has_text(css(".reply form"), "changed since")
    tab.click("Send reply")
    expect plant.reply_of(plant.inlet).wordings.last()?.answer.text == "My own words."
  })
}

test "a first reply doesn't replace one that a colleague sent while the form was empty" {
  in_plant(plant => {
    tab = plant.noura.open_tab("/lessons/1")
    tab.click("Write your unit's reply")
    reply(plant.sara, plant.sweetening, sound_change)
    accept(plant.huda, plant.sweetening, 0)
    wait(10s)
    tab.click("No, it can't happen here")
    tab.type("Why it can't happen here", dismissal.text)
    tab.click("Send reply")
    expect plant.standings()[1] is :verified
    tab.click("Send reply")
    expect plant.standings()[1] is :awaiting
  })
}

test "a supervisor's own reply or adoption stops none of their next presses" {
  in_plant(plant => {
    reply(plant.majed, plant.inlet, weak_change)
    reply(plant.khalid, plant.sulfur, dismissal)
    tab = plant.noura.open_tab("/lessons/1")
    for name in ["Inlet", "Sulfur"] {
      tab.click("Adopt for our unit: {name}'s reply")
      tab.click("Adopt these words")
      tab.click("Reword")
      tab.type(css(".own form#reply textarea"), "Our own words.")
      tab.click("Send reply")
    }

    tab.type("Comment on Sweetening's reply", "Please read this.")
    tab.click("Send comment to Sweetening")
    own = plant.reply_of(plant.sweetening)
    expect own.wordings.size == 4 and own.comments.size == 1
  })
}

test "a colleague's wording stops a press, even if it puts back what this supervisor sent" {
  in_plant(plant => {
    reply(plant.majed, plant.inlet, weak_change)
    tab = plant.noura.open_tab("/lessons/1")
    tab.click("Adopt for our unit: Inlet's reply")
    tab.click("Adopt these words")
    for sent, (was, now) in [(weak_change, sound_change), (sound_change, weak_change)] {
      tab.type("Comment on Sweetening's reply", "Please read this.")
      reply(plant.sara, plant.sweetening, now, was: was)
      wait(10s)
      for expected in [sent, sent + 1] {
        tab.click("Send comment to Sweetening")
        expect plant.reply_of(plant.sweetening).comments.size == expected
      }
    }
  })
}

test "two quick Enters in a plan's field are one press, so the second doesn't get past the stop" {
  in_plant(plant => {
    reply(plant.majed, plant.inlet, plan_for())
    tab = plant.faisal.open_tab("/lessons/1")
    tab.click("Reword")
    tab.type("Who's responsible", "Faisal")
    plant.edit_lesson(it => it.due = day("2027-03-09"))
    for (pause, wordings) in [(10s, 1), (0s, 1), (1s, 2)] {
      wait(pause)
      tab.press_in("Who's responsible", "enter")
      expect plant.reply_of(plant.inlet).wordings.size == wordings
    }
  })
}
