import calls { Edit, ExportCall }
import test_tabs { css }
import server/scenarios { TestClient, kill, start, wait }
import ./account { signed_in }
import ./actions
import ./comments
import ./people { reassign }
import ./plant { Plant, in_plant }
import ./readings
import ./replies
import ./samples { day, dismissal, other_dismissal, plan_for, sound_change, weak_change }
import ./steps { accept, challenge, details_seen, endorse, race, reply, send_back }
import ./to_do

with scenarios, test_tabs

// This is the press of a screen that's up to date.
fn Plant.adoption(self, unit_id: Str, from: Str) -> ExportCall<()> {
  seen = Seen.of(@reply_of(from).wordings.last()?.position else 0)
  own = OwnReply { unit_id, position: @reply_of(unit_id).wordings.last()?.position }
  Server.adoptions.add(1, from, Seen.of(details_seen(@huda)), seen, Seen.of(own))
}

fn Plant.adopt(self, supervisor: TestClient, unit_id: Str, from: Str) {
  supervisor.send(@adoption(unit_id, from))
}

const opener = "Adopt for our unit: Inlet's reply"
const noon = "Mar 1, 2027, 12:00 PM"

test "an adopted change is credited to its writer, and needs an acceptance of its own" {
  in_plant(plant => {
    reply(plant.majed, plant.inlet, sound_change)
    accept(plant.huda, plant.inlet, 0, "I saw the gauge.")
    plant.faisal.send(Server.comments.add(1, plant.inlet, Seen.of(0), "It took a week."))
    inlet = plant.reply_of(plant.inlet)
    tab = plant.noura.open_tab("/lessons/1")
    tab.click(opener)
    expect tab.texts(css("dialog .adopted p")) == [sound_change.text, "Majed, {noon}"]
    expect tab.is_focused(css("dialog h2")) and plant.standings()[1] is :unanswered
    wait(5m)
    tab.click("Adopt these words")
    expect tab.count(css("dialog")) == 0
    expect plant.standings() == [:verified, :to_be_checked, :unanswered]
    expect plant.reply_of(plant.inlet) == inlet
    expect plant.reply_of(plant.sweetening).wordings.map(it => it.checks.size) == [0]
    expect plant.huda.send(Server.to_do.mine()).tasks.map(it => (it.errand, it.unit_name))
      == [(:check_reply, "Sweetening")]

    line: Text = "Written by Majed for Inlet. Adopted by Noura, Mar 1, 2027, 12:05 PM"
    crew = plant.yusuf.open_tab("/lessons/1")
    expect crew.texts(css(".wording p")) == [sound_change.text, line]
    expect not crew.screen().contains("I saw the gauge.") and crew.count(css(".comment")) == 0

    office = plant.huda.open_tab("/lessons/1")
    office.click("Accept Sweetening's reply")
    expect office.has_text(css("dialog"), line)
    office.click("Accept these words")
    expect plant.standings() == [:verified, :verified, :unanswered]

    kill()
    start([])
    crew.reload()
    expect crew.texts(css(".wording p")) == [sound_change.text, line]
  })
}

test "an adopted dismissal is endorsed by itself" {
  in_plant(plant => {
    reply(plant.majed, plant.inlet, dismissal)
    plant.adopt(plant.noura, plant.sweetening, from: plant.inlet)
    expect plant.standings() == [:awaiting, :awaiting, :unanswered]
    tab = plant.khalid.open_tab("/lessons/1")
    tab.click("Endorse Sweetening's dismissal")
    expect tab.has_text(css("dialog"), "Written by Majed for Inlet. Adopted by Noura")
    tab.click("Endorse these words")
    expect plant.standings() == [:awaiting, :endorsed, :unanswered]
  })
}

test "an adopted plan has every part but not the deadline, and can't be adopted past its target" {
  in_plant(at_first => {
    reply(at_first.majed, at_first.inlet, plan_for())
    accept(at_first.huda, at_first.inlet, 0)
    at_first.adopt(at_first.noura, at_first.sweetening, from: at_first.inlet)
    expect at_first.reply_of(at_first.sweetening).wordings.map(it => it.answer) == [plan_for()]
    rows = at_first.huda.send(Server.actions.list())
    expect rows.map(it => (it.unit.name, it.unit.standing, it.unit.deadline)) == [
      ("Inlet", :plan_agreed, day("2027-06-30")),
      ("Sweetening", :to_be_checked, day("2027-03-08")),
    ]

    plant = at_first.on("2027-07-01")
    why = "That plan's target has passed, so it can't be adopted."
    for id in [plant.inlet, plant.sweetening] {
      expect plant.adopt(plant.khalid, plant.sulfur, from: id) fails e and e.message == why
    }

    tab = plant.khalid.open_tab("/lessons/1")
    expect tab.texts(css(".barred")) == [why, why] and not tab.is_visible("Adopt for our unit")
  })
}

test "a plan can be adopted until its target ends in the plant, whatever the adopter's own target" {
  in_plant(plant => {
    reply(plant.majed, plant.inlet, plan_for("2027-03-01"))
    reply(plant.noura, plant.sweetening, plan_for("2027-03-01", responsible: "Omar"))
    wait(11h + 58m)
    plant.adopt(plant.khalid, plant.sulfur, from: plant.inlet)
    wait(3m)
    expect plant.adopt(plant.noura, plant.sweetening, from: plant.inlet) fails e
      and e.message == Objection.target_passed.message
  })
}

test "adopted words name their first writer, don't follow the original, and can be reworded" {
  in_plant(plant => {
    reply(plant.majed, plant.inlet, weak_change)
    plant.adopt(plant.noura, plant.sweetening, from: plant.inlet)
    plant.adopt(plant.khalid, plant.sulfur, from: plant.sweetening)
    reply(plant.faisal, plant.inlet, sound_change, was: weak_change)
    send_back(plant.huda, plant.inlet, 3)
    expect plant.standings() == [:sent_back, :to_be_checked, :to_be_checked]
    tab = plant.huda.open_tab("/lessons/1")
    line: Text = "Written by Majed for Inlet. Adopted by Noura, {noon}"
    expect tab.texts(css("[aria-label=Sweetening] .wording p")) == [weak_change.text, line]
    expect tab.texts(css("[aria-label=Sulfur] .wording p"))
      == [weak_change.text, "Written by Majed for Inlet. Adopted by Khalid, {noon}"]

    reply(plant.sara, plant.sweetening, weak_change, was: weak_change)
    reply(plant.sara, plant.sweetening, dismissal, was: weak_change)
    crew = plant.yusuf.open_tab("/lessons/1")
    crew.click("1 earlier wording")
    expect crew.texts(css(".wording p")) == [dismissal.text, "Sara, {noon}"]
    expect crew.texts(css(".earlier p")) == [weak_change.text, line]
  })
}

test "adopting is a rewording that the crew has to read, unless the reply already says just that" {
  in_plant(plant => {
    reply(plant.noura, plant.sweetening, dismissal)
    endorse(plant.khalid, plant.sweetening, 0)
    plant.yusuf.send(Server.readings.mark(1, Seen.of(0)))
    reply(plant.majed, plant.inlet, sound_change)
    plant.adopt(plant.noura, plant.sweetening, from: plant.inlet)
    expect plant.reply_of(plant.sweetening).readers?.have_not == ["Yusuf"]

    if each(true, false) {
      accept(plant.huda, plant.sweetening, 2)
    } else {
      send_back(plant.huda, plant.sweetening, 2)
    }

    before = plant.reply_of(plant.sweetening)
    plant.adopt(plant.sara, plant.sweetening, from: plant.inlet)
    expect plant.reply_of(plant.sweetening) == before
  })
}

test "only another unit's supervisor adopts a reply, and only for their own unit" {
  in_plant(plant => {
    reply(plant.majed, plant.inlet, sound_change)
    for outsider in [plant.yusuf, plant.huda, plant.faisal] {
      expect not outsider.open_tab("/lessons/1").is_visible("Adopt for our unit")
      for id in [plant.inlet, plant.sweetening] {
        expect plant.adopt(outsider, id, from: plant.inlet) fails e and e.kind is :forbidden
      }
    }

    expect plant.adopt(plant.noura, plant.sweetening, from: plant.sulfur) fails e
      and e.message == "That unit hasn't replied yet."
  })
}

// What an officer may do to put Inlet's reply out of reach.
table Bar   | message: Str {
  send_back | "That reply has been sent back, so its unit has to reword it first."
  retire    | "That unit has been retired."
  withdraw  | "That lesson has been withdrawn."
}

fn Bar.impose(self, plant: Plant) {
  match self {
    :send_back => send_back(plant.huda, plant.inlet, 0)
    :retire => plant.retire(plant.inlet)
    :withdraw => plant.withdraw()
  }
}

test "nobody adopts a sent-back wording, a retired unit's reply or one to a withdrawn lesson" {
  in_plant(plant => {
    reply(plant.majed, plant.inlet, sound_change)
    bar = each(Bar.all)
    tab = plant.noura.open_tab("/lessons/1")
    tab.click(opener)
    bar.impose(plant)
    wait(10s)
    expect tab.texts(css("dialog [role=status]")) == ["It can no longer be adopted."]
    tab.click("Close")
    expect not tab.is_visible("Adopt for our unit")
    expect plant.adopt(plant.noura, plant.sweetening, from: plant.inlet) fails e
      and e.message == bar.message
  })
}

test "nobody reviews their own words in another unit's reply, even once those are reworded" {
  in_plant(plant => {
    reply(plant.majed, plant.inlet, dismissal)
    plant.adopt(plant.noura, plant.sweetening, from: plant.inlet)
    expect plant.reply_of(plant.sweetening).possible_endorsers == ["Faisal", "Khalid"]
    why = Objection.own_wording.message
    expect endorse(plant.majed, plant.sweetening, 1) fails e and e.message == why
    expect challenge(plant.majed, plant.sweetening, 1) fails e and e.message == why
    expect plant.majed.open_tab("/lessons/1").texts(css(".barred")) == [why]

    // Sulfur's copy names only Sara, but Majed's words and Noura's adoption are behind it.
    reply(plant.sara, plant.sweetening, other_dismissal, was: dismissal)
    expect endorse(plant.majed, plant.sweetening, 2) fails e and e.message == why
    plant.give(plant.sulfur, plant.receiver)
    plant.adopt(plant.khalid, plant.sulfur, from: plant.sweetening)
    expect plant.reply_of(plant.sulfur).possible_endorsers == ["Faisal"]
  })
}

test "whoever only passed the words on may endorse a later copy, and the original" {
  in_plant(plant => {
    plant.give(plant.sulfur, plant.receiver)
    reply(plant.majed, plant.inlet, dismissal)
    plant.adopt(plant.noura, plant.sweetening, from: plant.inlet)
    plant.adopt(plant.khalid, plant.sulfur, from: plant.sweetening)
    endorse(plant.noura, plant.inlet, 0)
    endorse(plant.noura, plant.sulfur, 2)
    expect plant.standings() == [:endorsed, :awaiting, :endorsed]
  })
}

test "a writer and an endorser don't endorse each other by way of an adopted copy" {
  in_plant(plant => {
    plant.give(plant.sulfur, plant.receiver)
    reply(plant.majed, plant.inlet, dismissal)
    reply(plant.khalid, plant.sulfur, other_dismissal)
    plant.adopt(plant.noura, plant.sweetening, from: plant.inlet)
    presses = [(plant.khalid, plant.sweetening, Size(2)), (plant.majed, plant.sulfur, 1)]
    first = each(0, 1)
    endorse(presses[first].0, presses[first].1, presses[first].2)
    (peer, unit_id, position) = presses[1 - first]
    expect endorse(peer, unit_id, position) fails e and e.message == Objection.swap.message
  })
}

test "an officer can't accept a reply that they wrote, helped with or adopted" {
  in_plant(plant => {
    reply(plant.majed, plant.inlet, weak_change)
    reply(plant.faisal, plant.inlet, sound_change, was: weak_change)
    plant.adopt(plant.noura, plant.sweetening, from: plant.inlet)
    for name in ["Majed", "Faisal", "Noura"] {
      reassign(plant.huda, name, :officer)
      expect accept(signed_in(name), plant.sweetening, 2) fails e
        and e.message == Objection.own_reply.message
      expect signed_in(name).send(Server.to_do.mine()).tasks.all(it => it.unit_name != "Sweetening")
    }
  })
}

test "the dialog shows what an adoption would replace, or that it would save nothing" {
  in_plant(plant => {
    reply(plant.noura, plant.sweetening, dismissal)
    endorse(plant.khalid, plant.sweetening, 0)
    reply(plant.majed, plant.inlet, weak_change)
    reply(plant.faisal, plant.inlet, sound_change, was: weak_change)
    tab = plant.noura.open_tab("/lessons/1")
    tab.click(opener)
    expect tab.texts(css("dialog .replaced .words")) == [dismissal.text]
    expect tab.texts(css("dialog .pill")) == ["Dismissal endorsed"]
    expect tab.texts(css("dialog .adopted .words")) == [sound_change.text]

    tab.click("Adopt these words")
    expect tab.texts(css(".own .wording p"))
      == [sound_change.text, "Written by Faisal for Inlet. Adopted by Noura, {noon}"]
    tab.click(css(".own summary"))
    expect tab.texts(css(".own .review strong")) == ["Endorsed by Khalid (lapsed)"]

    accept(plant.huda, plant.sweetening, 3)
    other_shift = plant.sara.open_tab("/lessons/1")
    other_shift.click(opener)
    expect other_shift.has_text(css("dialog"), "already says just this")
    other_shift.click("Adopt these words")
    expect plant.standings()[1] is :verified and plant.reply_of(plant.sweetening).wordings.size == 2
  })
}

test "a plan is shown whole and adopted once, whatever the network does" {
  in_plant(plant => {
    reply(plant.majed, plant.inlet, plan_for())
    tab = plant.noura.open_tab("/lessons/1")
    tab.click(opener)
    expect tab.texts(css("dialog dd"))
      == ["Two people prove that the barrel is vented.", "The maintenance planner", "Jun 30, 2027"]
    tab.set_network(each(:ok, :lost_reply(1), :repeat(5s)))
    tab.click("Adopt these words")
    wait(45s)
    expect plant.reply_of(plant.sweetening).wordings.size == 1 and tab.count(css("dialog")) == 0
  })
}

test "an adoption that races a rewording never takes the new words, or overwrites them" {
  in_plant(plant => {
    reply(plant.majed, plant.inlet, weak_change)
    is_ours = each(true, false)
    was = if is_ours { none } else { some(weak_change) }
    (writer, unit_id) = if is_ours {
      (plant.sara, plant.sweetening)
    } else {
      (plant.faisal, plant.inlet)
    }

    seen = Seen.of(details_seen(plant.huda))
    saving = Server.replies.save(1, unit_id, seen, Edit.of(was, some(sound_change)))
    adopting = plant.adoption(plant.sweetening, from: plant.inlet)
    answers = race(() => writer.post_call(saving), () => plant.noura.post_call(adopting))

    is_adopted = answers[1].status() == 200
    expect is_adopted or answers[1].contains("changed_elsewhere")
    expect (answers[0].status() == 200) == not (is_ours and is_adopted)
    expect plant.reply_of(plant.sweetening).wordings.map(it => it.answer)
      == if is_adopted { [weak_change] } else if is_ours { [sound_change] } else { [] }
  })
}

test "of two units that adopt each other's replies at once, exactly one succeeds" {
  in_plant(plant => {
    reply(plant.majed, plant.inlet, weak_change)
    reply(plant.noura, plant.sweetening, sound_change)
    first = plant.adoption(plant.inlet, from: plant.sweetening)
    second = plant.adoption(plant.sweetening, from: plant.inlet)
    answers = race(() => plant.majed.post_call(first), () => plant.noura.post_call(second))
    expect answers.count(it => it.status() == 200) == 1
    expect answers.count(it => it.contains("has been reworded")) == 1
  })
}
