// The page follows other people's changes, so words can be replaced under someone who has already
// read them. Whatever they then do about those words has to be stopped once, with nothing lost.
import test_tabs { BrowserTab, css }
import server/scenarios { TestClient, wait }
import ./account { sign_in_again }
import ./lessons { Bulletin }
import ./plant { Plant, in_plant }
import ./responses { Answer }
import ./samples { dismissal, other_dismissal, sound_change, weak_change }
import ./steps { reply, send_back }
import ./unit_replies { UnitReply }

with scenarios, test_tabs

table Decision | opener: Str?                        | field: Str?                   | button: Str {
  answer       | "Write your unit's reply"           | "What we changed"             | "Send reply"
  withdraw     | "Withdraw"                          | "Reason"                      | "Withdraw lesson"
  endorse      | "Endorse Inlet's dismissal"         | "What you checked (optional)" | "Endorse these words"
  challenge    | "Challenge Inlet's dismissal"       | "Why you disagree"            | "Send challenge"
  accept       | "Accept Inlet's reply"              | "What you checked (optional)" | "Accept these words"
  send_back    | "Send back Inlet's reply"           | "Why you're sending it back"  | "Send it back"
  adopt        | "Adopt for our unit: Inlet's reply" | none                          | "Adopt these words"
  comment      | none                                | "Comment on Inlet's reply"    | "Send comment to Inlet"
  mark_as_read | none                                | none                          | "I've read this"
}

fn Decision.is_about_lesson(self) -> Bool { self is :answer | :withdraw }

// Inlet's reply, and what replaces it.
fn Decision.wordings(self) -> (Answer, Answer) {
  if self is :accept { (weak_change, sound_change) } else { (dismissal, other_dismissal) }
}

fn Decision.maker(self, plant: Plant) -> TestClient {
  match self {
    :answer | :endorse | :challenge | :adopt => plant.noura
    :withdraw | :accept | :send_back => plant.officer
    :comment | :mark_as_read => plant.ali
  }
}

fn Decision.maker_name(self) -> Str {
  match self {
    :answer | :endorse | :challenge | :adopt => "Noura"
    :withdraw | :accept | :send_back => "admin"
    :comment | :mark_as_read => "Ali"
  }
}

fn Decision.prepare(self, tab: BrowserTab) {
  if @opener is some(opener) { tab.click(opener) }
  if self is :answer { tab.click("Yes, so we changed something") }
  if @field is some(field) { tab.type(field, "My own words.") }
}

fn Decision.replace_words(self, plant: Plant) {
  if @is_about_lesson() {
    plant.edit_lesson(it => it.advice = "Check the hinges too.")
  } else {
    reply(plant.faisal, plant.inlet, @wordings().1, was: @wordings().0)
  }

  wait(10s)
}

fn on_record(plant: Plant) -> (Bulletin, List<UnitReply>) {
  (
    plant.officer.send(Server.lessons.bulletin(1)),
    plant.officer.send(Server.unit_replies.to_lesson(1)),
  )
}

type Replaced = before_opening | while_typing | not_at_all

test "a press is stopped once if the words that it's about have changed, and only then" {
  set_time_limit(2m)
  in_plant(plant => {
    decision = each(Decision.all)
    if not decision.is_about_lesson() { reply(plant.faisal, plant.inlet, decision.wordings().0) }
    tab = decision.maker(plant).open_tab("/lessons/1")
    replaced = each(Replaced.all)
    if replaced is :before_opening { decision.replace_words(plant) }
    decision.prepare(tab)
    if replaced is :while_typing { decision.replace_words(plant) }

    before = on_record(plant)
    if replaced is not :not_at_all {
      tab.click(decision.button)
      expect on_record(plant) == before and tab.screen().contains("changed since")
      if decision.field is some(field) { expect tab.value(field) == "My own words." }
    }

    tab.click(decision.button)
    expect on_record(plant) != before
  })
}

// What else happens between opening a dialog or a form, and pressing its button.
type Meanwhile =
  | button_goes_and_returns
  | changed_while_signed_out
  | changed_and_then_signed_out
  | changed_and_changed_back

fn Meanwhile.happen(self, plant: Plant, decision: Decision, tab: BrowserTab) {
  match self {
    :button_goes_and_returns => {
      if not decision.is_about_lesson() { send_back(plant.officer, plant.inlet, 0) }
      wait(10s)
      decision.replace_words(plant)
    }

    :changed_while_signed_out =>
      sign_in_again(tab, decision.maker_name(), () => decision.replace_words(plant))
    :changed_and_then_signed_out => {
      decision.replace_words(plant)
      sign_in_again(tab, decision.maker_name(), () => {})
    }

    :changed_and_changed_back => {
      decision.replace_words(plant)
      if decision.is_about_lesson() {
        plant.edit_lesson(it => it.advice = plant.lesson().advice)
      } else {
        reply(plant.faisal, plant.inlet, decision.wordings().0, was: decision.wordings().1)
      }

      wait(10s)
    }
  }
}

// A second officer stands by, since the first one's sessions may end.
fn with_open(decision: Decision, scene: fn(Plant, BrowserTab)) {
  in_plant(plant => {
    if not decision.is_about_lesson() { reply(plant.faisal, plant.inlet, decision.wordings().0) }
    watched = Plant { ..plant, officer: plant.huda }
    tab = decision.maker(plant).open_tab("/lessons/1")

    // In Chromium, a page that's untouched starts afresh when its session ends.
    tab.click(css("h1"))
    decision.prepare(tab)
    scene(watched, tab)
  })
}

// The second half of a double click comes too soon for them to have read anything.
fn Decision.expect_one_stop(self, plant: Plant, tab: BrowserTab) {
  before = on_record(plant)
  tab.double_click(@button)
  expect on_record(plant) == before and tab.screen().contains("changed since")
  if @field is some(field) { expect tab.value(field) == "My own words." }
  tab.click(@button)
  expect on_record(plant) != before
}

test "a press on replaced words is stopped just once, whatever else happened meanwhile" {
  set_time_limit(5m)
  (decision, meanwhile) = (each(Decision.all), each(Meanwhile.all))
  with_open(decision, (plant, tab) => {
    meanwhile.happen(plant, decision, tab)
    decision.expect_one_stop(plant, tab)
  })
}

test "two quick taps or Enters are one press, so the second doesn't get past the stop" {
  with_open(Decision.accept, (plant, tab) => {
    Decision.accept.replace_words(plant)
    (before, is_tap, button) = (on_record(plant), each(true, false), Decision.accept.button)
    for press in 1..=3 {
      if press == 3 { wait(1s) }
      if is_tap { tab.tap(button) } else { tab.press_in(button, "enter") }
      expect (on_record(plant) != before) == (press == 3)
    }
  })
}

test "signing in again stops no press if nothing has changed" {
  set_time_limit(2m)
  decision = each(Decision.all)
  with_open(decision, (plant, tab) => {
    sign_in_again(tab, decision.maker_name(), () => {})
    before = on_record(plant)
    tab.click(decision.button)
    expect on_record(plant) != before
  })
}

test "a change still stops a press if it came with the answer to another, or came long ago" {
  in_plant(plant => {
    for (supervisor, unit_id) in [(plant.faisal, plant.inlet), (plant.noura, plant.sweetening)] {
      reply(supervisor, unit_id, weak_change)
    }

    tab = plant.officer.open_tab("/lessons/1")
    tab.type("Comment on Sweetening's reply", "Thank you.")
    reply(plant.faisal, plant.inlet, sound_change, was: weak_change)
    wait(each(0s, 1h))
    tab.click("Send comment to Sweetening")
    Decision.accept.prepare(tab)
    Decision.accept.expect_one_stop(plant, tab)
  })
}

test "a supervisor's own rewording doesn't stop their comment on it" {
  in_plant(plant => {
    reply(plant.faisal, plant.inlet, dismissal)
    tab = plant.faisal.open_tab("/lessons/1")
    tab.click("Reword")
    tab.type("Why it can't happen here", other_dismissal.text)
    tab.click("Send reply")
    wait(10s)
    Decision.comment.prepare(tab)
    tab.click(Decision.comment.button)
    expect on_record(plant).1[0].comments.map(it => it.position) == [1]
  })
}
