// Nobody's first press acts on words that were replaced while they had them open, whatever else
// happened meanwhile.
import test_tabs { BrowserTab, css }
import server/scenarios { wait }
import ./account { sign_in_again }
import ./checks { accept, first_change, send_back }
import ./plans { plan_for }
import ./plant { day, edit_lesson_as }
import ./replies { reply }
import ./shifts { ShiftPlant, before_any_reply }

with scenarios, test_tabs

const note_field = "What you checked (optional)"
const note = "End of March is fine."

fn open_plan_to_accept(plant: ShiftPlant) -> BrowserTab {
  reply(plant.majed, plant.inlet, plan_for("2027-03-31"))
  tab = plant.huda.open_tab("/lessons/1")
  tab.click("Accept Inlet's reply")
  tab.type(note_field, note)
  tab
}

fn put_off_plan(plant: ShiftPlant) {
  reply(plant.majed, plant.inlet, plan_for("2028-03-31"), was: plan_for("2027-03-31"))
  wait(10s)
}

fn expect_stop(plant: ShiftPlant, tab: BrowserTab) {
  tab.click("Accept these words")
  inlet = plant.progress().statuses[0]
  expect inlet.standing is :to_be_checked and inlet.deadline == day("2027-03-08")
  expect tab.has_text(css("dialog"), "changed since") and tab.value(note_field) == note
}

fn expect_agreement(plant: ShiftPlant, tab: BrowserTab, deadline: Str) {
  tab.click("Accept these words")
  inlet = plant.progress().statuses[0]
  expect inlet.standing is :plan_agreed and inlet.deadline == day(deadline)
  expect plant.reply_of(plant.inlet).wordings.last()?.checks.map(it => it.note) == [note]
}

test "a plan that's sent back and put off under an open dialog isn't agreed unread" {
  before_any_reply(plant => {
    tab = open_plan_to_accept(plant)
    send_back(plant.officer, plant.inlet, 0)
    wait(10s)
    put_off_plan(plant)
    expect_stop(plant, tab)
    expect_agreement(plant, tab, "2028-03-31")
  })
}

test "a change that's accepted and then gains a tag under an open dialog isn't verified unread" {
  before_any_reply(plant => {
    reply(plant.majed, plant.inlet, first_change)
    tab = plant.huda.open_tab("/lessons/1")
    tab.click("Accept Inlet's reply")
    tab.type(note_field, note)
    accept(plant.officer, plant.inlet, 0)
    wait(10s)
    edit_lesson_as(plant.officer, it => it.tags.push(plant.detector))
    wait(10s)
    expect_stop(plant, tab)
    tab.click("Accept these words")
    expect plant.standings()[0] is :verified
  })
}

test "a plan that's put off while its officer is signed out isn't agreed unread" {
  before_any_reply(plant => {
    tab = open_plan_to_accept(plant)
    is_put_off = each(false, true)
    sign_in_again(tab, "Huda", () => if is_put_off { put_off_plan(plant) })
    if is_put_off { expect_stop(plant, tab) }
    expect_agreement(plant, tab, if is_put_off { "2028-03-31" } else { "2027-03-31" })
  })
}
