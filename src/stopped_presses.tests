// Nobody's first press acts on words that were replaced while they had them open. It's stopped
// once, with nothing lost, and no other press is.
//
// The first tests put each Button, from buttons.tests, through each Change and each Timing. The
// scenes after them are for what those lists can't say.
import test_tabs { BrowserTab, css }
import server/scenarios { wait }
import ./account { sign_in_again }
import ./buttons { Button, typed }
import ./lessons { Bulletin }
import ./plant { Plant, in_plant }
import ./samples {
  day, dismissal, lesson_about, other_dismissal, plan_for, sound_change, weak_change,
}
import ./steps { accept, endorse, reply, send_back }
import ./stories { after_dismissals }
import ./unit_replies { ShownWording, UnitReply }
import ./progress

with scenarios, test_tabs

// ## What stops which button

type Topic = lesson | inlets_wording | inlets_equipment | sweetenings_wording

table topics_of(button: Button) -> List<Topic> {
  :first_reply              => [:lesson, :sweetenings_wording]
  :reword                   => [:lesson, :inlets_wording]
  :withdraw                 => [:lesson]
  :endorse or :challenge or :accept or :agree_plan or :send_back => [:inlets_wording, :inlets_equipment]
  :adopt                    => [:lesson, :inlets_wording, :sweetenings_wording]
  :comment or :mark_as_read => [:inlets_wording]
}

// Whether Inlet has replied makes no difference to these, so their lesson can still be corrected.
fn needs_no_reply(button: Button) -> Bool { button is :first_reply | :withdraw }

// What someone else does while the page is open. It stops the buttons that share one of its topics.
table Change                   | topics: List<Topic> {
  nothing                      | []
  lesson_edited                | [:lesson]
  tags_reordered               | [:lesson]
  tag_added                    | [:lesson, :inlets_equipment]
  inlet_gains_tagged_kind      | [:inlets_equipment]
  inlet_loses_tagged_kind      | [:inlets_equipment]
  inlet_gains_other_kind       | []
  sweetening_gains_tagged_kind | []
  inlet_rewords                | [:inlets_wording]
  sweetening_replies           | [:sweetenings_wording]
  lesson_and_both_replies      | [:lesson, :inlets_wording, :sweetenings_wording]
}

// ## When the change comes

// How far the presser has got with the button's form.
type Form = closed | open | filled_in

// The second half of a double click comes too soon for them to have read anything.
table Timing                     | form: Form | is_double_click: Bool {
  before_opening                 | :closed    | false
  before_typing                  | :open      | false
  while_typing                   | :filled_in | false
  too_late_to_be_shown           | :filled_in | false
  before_starting_over           | :filled_in | false
  after_a_sending_back           | :filled_in | true
  while_signed_out_before_typing | :open      | false
  while_signed_out               | :filled_in | true
  before_signing_out             | :filled_in | true
  undone_again                   | :filled_in | true
}

data Scene { button: Button, change: Change, timing: Timing }

fn Scene.applies(self) -> Bool {
  // A colleague's first reply renames this button, and clashes with whatever has been typed.
  if @button is :first_reply and @change.topics.has(:sweetenings_wording) {
    return @timing.form is :open
  }

  match @timing {
    :too_late_to_be_shown => @button is not :comment  // That has a scene of its own, below.
    :before_starting_over => @button.opener is not none
    :after_a_sending_back => @change.topics.has(:inlets_wording)
    :undone_again => @change is :lesson_edited | :tag_added | :inlet_rewords
    else => true
  }
}

fn Scene.is_stopped(self) -> Bool {
  // Once they're typing, the form compares the words, and finds them as they were.
  if @button is :reword and @change is :inlet_rewords and @timing is :undone_again { return false }
  @change.topics.any(topic => topics_of(@button).has(topic))
}

test "each change stops the buttons that it's about, and no others" {
  Scene { button: each(Button.all), change: each(Change.all), timing: :before_opening }.play()
}

table usual_change(topic: Topic) -> Change {
  :lesson              => :lesson_edited
  :inlets_wording      => :inlet_rewords
  :inlets_equipment    => :tag_added
  :sweetenings_wording => :sweetening_replies
}

test "a press is stopped just once, whenever the change came" {
  button = each(Button.all)
  Scene { button, change: usual_change(each(topics_of(button))), timing: each(Timing.all) }.play()
}

test "an adoption is stopped just once if the lesson and both replies all change" {
  Scene { button: :adopt, change: :lesson_and_both_replies, timing: each(Timing.all) }.play()
}

test "signing in again stops no press if nothing has changed" {
  Scene { button: each(Button.all), change: :nothing, timing: :while_signed_out }.play()
}

// ## Playing one of those scenes

fn Scene.play(self) {
  if not @applies() { return }
  in_plant(plant => {
    @set_up(plant)
    tab = @button.open_page()
    if @timing.form is not :closed { @button.open_form(tab) }
    if @timing.form is :filled_in { @button.fill_in(tab) }
    @bring_change(plant, tab)

    is_starting_over = @timing is :before_starting_over
    if is_starting_over { tab.click("Cancel") }
    if is_starting_over or @timing.form is :closed { @button.open_form(tab) }
    if is_starting_over or @timing.form is not :filled_in { @button.fill_in(tab) }
    if @is_stopped() { expect_stop(plant, tab, @button, @timing) }
    expect_save(plant, tab, @button)
  })
}

fn Scene.set_up(self, plant: Plant) {
  if @change is :tags_reordered | :inlet_loses_tagged_kind { plant.tag(plant.detector) }
  if @change is :inlet_gains_tagged_kind | :sweetening_gains_tagged_kind { plant.tag(plant.flare) }
  if not needs_no_reply(@button) or @change.topics.has(:inlets_wording) {
    reply(plant.majed, plant.inlet, @button.answers().0)
  }
}

fn Scene.bring_change(self, plant: Plant, tab: BrowserTab) {
  if @timing is :after_a_sending_back {
    send_back(plant.huda, plant.inlet, 0)
    wait(10s)
  }

  if @timing is :while_signed_out | :while_signed_out_before_typing {
    return sign_in_again(tab, @button.presser, () => @make_change(plant))
  }

  @make_change(plant)
  if @timing is not :too_late_to_be_shown { wait(10s) }
  if @timing is :before_signing_out {
    sign_in_again(tab, @button.presser, () => {})
  }

  if @timing is :undone_again {
    @undo_change(plant)
    wait(10s)
  }
}

fn Scene.make_change(self, plant: Plant) {
  (was, now) = @button.answers()
  match @change {
    :nothing => {}
    :lesson_edited if needs_no_reply(@button) => plant.edit_lesson(it => it.advice = "Check more.")
    :lesson_edited => plant.edit_lesson(it => it.due = day("2027-03-09"))
    :tags_reordered => plant.edit_lesson(it => it.tags.reverse())
    :tag_added => plant.tag(plant.detector)
    :inlet_gains_tagged_kind | :inlet_gains_other_kind => plant.give(plant.inlet, plant.flare)
    :inlet_loses_tagged_kind => plant.take_off(plant.inlet, plant.detector)
    :sweetening_gains_tagged_kind => plant.give(plant.sweetening, plant.flare)
    :inlet_rewords => reply(plant.majed, plant.inlet, now, was: was)
    :sweetening_replies => {
      reply(plant.sara, plant.sweetening, sound_change)
      accept(plant.huda, plant.sweetening, plant.reply_of(plant.sweetening).wordings[0].position)
    }
    :lesson_and_both_replies => {
      plant.edit_lesson(it => it.due = day("2027-03-09"))
      reply(plant.sara, plant.sweetening, sound_change)
      reply(plant.majed, plant.inlet, now, was: was)
    }
  }
}

fn Scene.undo_change(self, plant: Plant) {
  (first, second) = @button.answers()
  match @change {
    :lesson_edited => plant.edit_lesson(it => it = plant.lesson())
    :tag_added => plant.take_off(plant.inlet, plant.detector)  // The tag itself has to stay.
    :inlet_rewords => reply(plant.majed, plant.inlet, first, was: second)
    else => panic("no scene undoes that change")
  }
}

fn on_record(plant: Plant) -> (Bulletin, List<UnitReply>) {
  (plant.huda.send(Server.lessons.bulletin(1)), plant.huda.send(Server.unit_replies.to_lesson(1)))
}

fn expect_stop(plant: Plant, tab: BrowserTab, button: Button, timing: Timing = :while_typing) {
  before = on_record(plant)
  if timing.is_double_click { tab.double_click(button.label) } else { tab.click(button.label) }
  expect on_record(plant) == before and button.has_kept_typing(tab)

  // If the page hadn't heard of the change, it's the server that says what it was.
  warning = if timing is :too_late_to_be_shown { " again" } else { "changed since" }
  expect tab.has_text(css(button.form), warning)

  // A dialog about Inlet's reply now shows what the next press will act on.
  if button.form != "dialog" or button is :withdraw { return }
  inlet = before.1[0]
  expect tab.texts(css("dialog blockquote.words, dialog .adopted .words"))
    == [latest(inlet).answer.text]
  if button is not :adopt {
    kinds = inlet.tagged_equipment.join(", ")
    expect tab.texts(css("dialog .byline")) == ["Has the tagged equipment: {kinds}"]
  }
}

fn latest(shown: UnitReply) -> ShownWording { shown.wordings.last() else panic("it has replied") }

// The press saves what was typed, once, on the words that are now current.
fn expect_save(plant: Plant, tab: BrowserTab, button: Button) {
  had = on_record(plant).1.map(it => it.wordings.size)
  tab.click(button.label)
  (bulletin, replies) = on_record(plant)
  (inlet, sweetening) = (replies[0], replies[1])
  match button {
    :first_reply => expect latest(sweetening).answer.text == typed
    :reword => expect latest(inlet).answer.text == typed
    :withdraw => expect bulletin.withdrawal == typed
    :endorse | :challenge => {
      expect inlet.standing == if button is :endorse { :endorsed } else { :challenged }
      expect latest(inlet).reviews.map(it => it.note) == [typed]
    }
    :accept | :send_back => {
      expect inlet.standing == if button is :accept { :verified } else { :sent_back }
      expect latest(inlet).checks.last()?.note == typed
    }
    :agree_plan => {
      expect inlet.standing is :plan_agreed and latest(inlet).checks.map(it => it.note) == [typed]
      deadline = plant.huda.send(Server.progress.of_lesson(1)).statuses[0].deadline
      expect latest(inlet).answer.plan()?.target == deadline
    }
    :adopt => {
      expect latest(sweetening).answer == latest(inlet).answer
      expect sweetening.wordings.size == had[1] + 1
    }
    :comment => {
      expect inlet.comments.map(it => (it.text, it.position)) == [(typed, latest(inlet).position)]
    }
    :mark_as_read => expect inlet.readers?.have_read == ["Ali"]
  }
}

// ## Changes that came earlier, or by another way

test "a change still stops a press if it came with the answer to another, or came long ago" {
  in_plant(plant => {
    reply(plant.majed, plant.inlet, weak_change)
    reply(plant.noura, plant.sweetening, weak_change)
    tab = Button.accept.open_page()
    tab.type("Comment on Sweetening's reply", "Thank you.")
    reply(plant.majed, plant.inlet, sound_change, was: weak_change)
    wait(each(0s, 1h))
    tab.click("Send comment to Sweetening")
    Button.accept.open_form(tab)
    Button.accept.fill_in(tab)
    expect_stop(plant, tab, :accept)
    expect_save(plant, tab, :accept)
  })
}

test "a comment that's sent before a rewording is shown goes on the words that were read" {
  in_plant(plant => {
    reply(plant.majed, plant.inlet, dismissal)
    tab = Button.comment.get_ready()
    reply(plant.majed, plant.inlet, other_dismissal, was: dismissal)
    tab.click(Button.comment.label)
    expect plant.reply_of(plant.inlet).comments.map(it => it.position) == [0]
  })
}

test "a change stops an adoption even if it came before the reply, whose arrival stops nothing" {
  in_plant(plant => {
    change = each(Change.nothing, Change.lesson_edited, Change.sweetening_replies)
    tab = Button.adopt.open_page()
    Scene { button: :adopt, change, timing: :before_opening }.make_change(plant)
    wait(10s)
    reply(plant.majed, plant.inlet, weak_change)
    wait(10s)
    Button.adopt.open_form(tab)
    if change is not :nothing { expect_stop(plant, tab, :adopt) }
    expect_save(plant, tab, :adopt)
  })
}

test "an adoption is stopped just once, if it would replace the unit's endorsed reply" {
  in_plant(plant => {
    reply(plant.majed, plant.inlet, weak_change)
    reply(plant.noura, plant.sweetening, dismissal)
    endorse(plant.khalid, plant.sweetening, 1)
    tab = Button.adopt.get_ready()
    reply(plant.faisal, plant.inlet, sound_change, was: weak_change)
    timing = each(Timing.while_typing, Timing.too_late_to_be_shown)
    if timing is :while_typing { wait(10s) }
    expect_stop(plant, tab, :adopt, timing)
    expect_save(plant, tab, :adopt)
  })
}

test "a verdict is stopped once even if it was the new equipment that brought its button" {
  after_dismissals(plant => {
    endorse(plant.sara, plant.inlet, 0)
    plant.tag(plant.flare)
    tab = plant.sara.open_tab("/lessons/1")
    (name, unit_id) = each(("Inlet", plant.inlet), ("Sulfur", plant.sulfur))
    expect not tab.is_visible("Endorse {name}'s dismissal")
    plant.give(unit_id, plant.flare)
    wait(10s)
    tab.click("Endorse {name}'s dismissal")
    tab.click("Endorse these words")
    expect plant.reply_of(unit_id).standing is :awaiting
    tab.click("Endorse these words")
    expect plant.reply_of(unit_id).standing is :endorsed
  })
}

test "an acceptance is stopped once even if it was a new tag that brought its button back" {
  in_plant(plant => {
    reply(plant.majed, plant.inlet, weak_change)
    tab = Button.accept.get_ready()
    accept(plant.huda, plant.inlet, 0)
    wait(10s)
    plant.tag(plant.detector)
    wait(10s)
    expect_stop(plant, tab, :accept)
    expect_save(plant, tab, :accept)
  })
}

test "starting over stops a reply just if a colleague reworded it while that form was open" {
  in_plant(plant => {
    (was, now) = Button.reword.answers()
    tab = Button.reword.open_page()
    tab.click("Write your unit's reply")
    tab.click("Yes, so we changed something")
    tab.type("What we changed", was.text)
    tab.click("Send reply")
    Button.reword.open_form(tab)
    Button.reword.fill_in(tab)
    is_reworded = each(true, false)
    if is_reworded { reply(plant.majed, plant.inlet, now, was: was) }
    wait(10s)
    sign_in_again(tab, "Faisal", () => {})
    tab.click("Cancel")
    Button.reword.open_form(tab)
    Button.reword.fill_in(tab)
    if is_reworded { expect_stop(plant, tab, :reword) }
    expect_save(plant, tab, :reword)
  })
}

// ## Several replies, and several lessons

test "each reworded reply stops its own press, and no other reply's" {
  in_plant(plant => {
    reply(plant.majed, plant.inlet, weak_change)
    reply(plant.noura, plant.sweetening, weak_change)
    reply(plant.khalid, plant.sulfur, weak_change)
    tab = plant.huda.open_tab("/lessons/1")
    reply(plant.majed, plant.inlet, sound_change, was: weak_change)
    reply(plant.noura, plant.sweetening, sound_change, was: weak_change)
    wait(10s)
    for (name, unit, presses) in [("Sulfur", 2, 1), ("Inlet", 0, 2), ("Sweetening", 1, 2)] {
      tab.click("Accept {name}'s reply")
      for _ in 0..presses {
        expect plant.standings()[unit] is :to_be_checked
        tab.click("Accept these words")
      }
    }

    expect plant.standings() == [:verified, :verified, :verified]
  })
}

test "a change on one lesson stops no press on the next that's opened" {
  in_plant(plant => {
    second = plant.post(lesson_about("Flashback", [plant.flare]))
    for number in [1, second] { reply(plant.majed, plant.inlet, weak_change, number: number) }
    tab = plant.huda.open_tab("/lessons/1")
    reply(plant.majed, plant.inlet, sound_change, was: weak_change)
    wait(10s)
    tab.click("Lessons")
    tab.click(css(".lesson-row", showing: "Flashback"))
    tab.click("Accept Inlet's reply")
    tab.click("Accept these words")
    expect plant.reply_of(plant.inlet, second).standing is :verified
  })
}

// ## A supervisor's own wordings

test "a supervisor's own reply or adoption stops none of their next presses" {
  in_plant(plant => {
    reply(plant.majed, plant.inlet, weak_change)
    reply(plant.khalid, plant.sulfur, dismissal)
    tab = plant.noura.open_tab("/lessons/1")
    for name in ["Inlet", "Sulfur"] {
      tab.click("Adopt for our unit: {name}'s reply")
      tab.click("Adopt these words")
      tab.click("Reword")
      tab.type(css(".own form#reply textarea"), "Our own words.")
      tab.click("Send reply")
    }

    tab.type("Comment on Sweetening's reply", "Please read this.")
    tab.click("Send comment to Sweetening")
    own = plant.reply_of(plant.sweetening)
    expect own.wordings.size == 4 and own.comments.size == 1
  })
}

test "their own rewording stops their comment in another tab, but not in the one that sent it" {
  in_plant(plant => {
    reply(plant.majed, plant.inlet, weak_change)
    (here, elsewhere) = (plant.majed.open_tab("/lessons/1"), plant.majed.open_tab("/lessons/1"))
    for tab in [here, elsewhere] { Button.comment.fill_in(tab) }
    here.click("Reword")
    here.type("What we changed", sound_change.text)
    here.click("Send reply")
    wait(10s)
    expect_save(plant, here, :comment)
    expect_stop(plant, elsewhere, :comment)
    elsewhere.click(Button.comment.label)
    expect plant.reply_of(plant.inlet).comments.map(it => it.position) == [1, 1]
  })
}

test "a colleague's wording stops a press, even if it puts back what this supervisor sent" {
  in_plant(plant => {
    reply(plant.majed, plant.inlet, weak_change)
    tab = plant.noura.open_tab("/lessons/1")
    tab.click("Adopt for our unit: Inlet's reply")
    tab.click("Adopt these words")
    for sent, (was, now) in [(weak_change, sound_change), (sound_change, weak_change)] {
      tab.type("Comment on Sweetening's reply", "Please read this.")
      reply(plant.sara, plant.sweetening, now, was: was)
      wait(10s)
      for expected in [sent, sent + 1] {
        tab.click("Send comment to Sweetening")
        expect plant.reply_of(plant.sweetening).comments.size == expected
      }
    }
  })
}

// ## Double presses

test "a double click on a button that has just come back is one press" {
  in_plant(plant => {
    reply(plant.noura, plant.sweetening, weak_change)
    tab = plant.yusuf.open_tab("/lessons/1")
    tab.click("I've read this")
    reply(plant.noura, plant.sweetening, sound_change, was: weak_change)
    wait(10s)
    tab.double_click("I've read this")
    expect tab.texts(css(".readers")) == ["Read by 0 of 1 in the crew. Still to read it: Yusuf."]
    wait(2s)
    tab.click("I've read this")
    expect tab.texts(css(".readers")) == ["Read by 1 of 1 in the crew."]
  })
}

test "two quick taps or Enters are one press, so the second doesn't get past the stop" {
  in_plant(plant => {
    reply(plant.majed, plant.inlet, weak_change)
    tab = Button.accept.get_ready()
    reply(plant.majed, plant.inlet, sound_change, was: weak_change)
    wait(10s)
    (before, is_tap, label) = (on_record(plant), each(true, false), Button.accept.label)
    for press in 1..=3 {
      if press == 3 { wait(1s) }
      if is_tap { tab.tap(label) } else { tab.press_in(label, "enter") }
      expect (on_record(plant) != before) == (press == 3)
    }
  })
}

test "two quick Enters in a plan's field are one press, so the second doesn't get past the stop" {
  in_plant(plant => {
    reply(plant.majed, plant.inlet, plan_for())
    tab = plant.faisal.open_tab("/lessons/1")
    tab.click("Reword")
    tab.type("Who's responsible", "Faisal")
    plant.edit_lesson(it => it.due = day("2027-03-09"))
    for (pause, wordings) in [(10s, 1), (0s, 1), (1s, 2)] {
      wait(pause)
      tab.press_in("Who's responsible", "enter")
      expect plant.reply_of(plant.inlet).wordings.size == wordings
    }
  })
}
