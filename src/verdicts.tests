import calls { Edit, Seen }
import tasks
import test_tabs { css }
import server/scenarios { Reply, TestClient, anonymous, checkpoint, kill, start, wait }
import ./account { email_of, mailed_code, signed_in }
import ./lessons { LessonDetails }
import ./people { Placement, invited, person_named, reassign }
import ./plant { Plant, in_plant }
import ./replies
import ./reset
import ./samples { dismissal, other_dismissal, sound_change }
import ./steps { challenge, endorse, race, reply }
import ./stories { after_dismissals }
import ./subjects { Subject }
import ./to_do
import ./unit_replies

with scenarios

fn about(position: Size, kind: Text) -> Seen<Subject> {
  Seen.of(Subject { position, kinds: [kind] })
}

fn both_dismiss(plant: Plant) {
  reply(plant.faisal, plant.inlet, dismissal)
  reply(plant.noura, plant.sweetening, dismissal)
}

test "of two supervisors who endorse each other at once, exactly one succeeds" {
  in_plant(plant => {
    both_dismiss(plant)
    presses = [(plant.noura, plant.inlet), (plant.faisal, plant.sweetening)]
    answers = simulate(only: [], () => tasks.map_index(2, i => {
      (peer, unit_id) = presses[i]
      peer.post_call(
        Server.replies.review(1, unit_id, about(Size(i), plant.receiver), :endorsed, "")
      )
    }))

    expect answers.count(it => it.status() == 200) == 1
    expect answers.count(it => it.contains("has endorsed yours")) == 1
    expect plant.standings().count(it => it is :endorsed) == 1
  })
}

fn reword_inlet(plant: Plant, supervisor: TestClient, answer: responses.Answer) -> Reply {
  supervisor.post_call(
    Server.replies.save(
      1,
      plant.inlet,
      Seen.of(plant.lesson()),
      Edit.of(some(dismissal), some(answer)),
    )
  )
}

test "an endorsement that races a rewording never lands on the new words" {
  in_plant(plant => {
    reply(plant.faisal, plant.inlet, dismissal)
    answers = race(
      () => reword_inlet(plant, plant.faisal, other_dismissal),
      () => plant.noura.post_call(
        Server.replies.review(1, plant.inlet, about(0, plant.receiver), :endorsed, "")
      ),
    )

    was_in_time = answers[1].status() == 200
    expect answers[0].status() == 200 and (was_in_time or answers[1].contains("has been reworded"))
    shown = plant.faisal.send(Server.unit_replies.to_lesson(1))
    expect shown[0].wordings.map(it => it.reviews.size) == [if was_in_time { 1 } else { 0 }, 0]
    expect plant.standings()[0] is :awaiting
  })
}

test "an endorsement that races a new tag never covers it" {
  in_plant(plant => {
    reply(plant.faisal, plant.inlet, dismissal)
    tagging = Edit.of(plant.lesson(), LessonDetails {
      ..plant.lesson(),
      tags: [plant.receiver, plant.detector],
    })

    answers = race(
      () => plant.officer.post_call(Server.lessons.update(1, tagging)),
      () => plant.noura.post_call(
        Server.replies.review(1, plant.inlet, about(0, plant.receiver), :endorsed, "")
      ),
    )

    was_in_time = answers[1].status() == 200
    expect answers[0].status() == 200
      and (was_in_time or answers[1].contains("equipment has changed"))
    reviews = copy plant.faisal.send(Server.unit_replies.to_lesson(1))[0].wordings[0].reviews
    expect reviews.flat_map(it => it.uncovered) == if was_in_time { ["H₂S detector"] } else { [] }
    expect plant.standings()[0] is :awaiting
  })
}

test "of two shifts that reword a reply at once, one is saved and the other is told" {
  in_plant(plant => {
    reply(plant.faisal, plant.inlet, dismissal)
    answers = race(
      () => reword_inlet(plant, plant.faisal, other_dismissal),
      () => reword_inlet(plant, plant.majed, sound_change),
    )

    expect answers.count(it => it.status() == 200) == 1
    expect answers.count(it => it.contains("changed_elsewhere")) == 1
    winner = if answers[0].status() == 200 { other_dismissal } else { sound_change }
    shown = plant.faisal.send(Server.unit_replies.to_lesson(1))
    expect shown[0].wordings.map(it => it.answer) == [dismissal, winner]
  })
}

test "once a unit has endorsed another, no shift of that one can return it" with test_tabs {
  after_dismissals(plant => {
    endorse(plant.sara, plant.inlet, 0)
    why = responses.Objection.unit_swap.message
    for barred in [plant.faisal, plant.majed] {
      expect endorse(barred, plant.sweetening, 1) fails e and e.message == why
      expect barred.send(Server.to_do.mine()).count == 0
    }

    tab = plant.faisal.open_tab("/lessons/1")
    expect tab.texts(css(".endorsers")) == ["Can be endorsed by Khalid."]
    expect tab.texts(css(".barred")) == [why]
      and not tab.is_visible("Endorse Sweetening's dismissal")

    reply(plant.majed, plant.inlet, other_dismissal, was: dismissal)
    expect endorse(plant.faisal, plant.sweetening, 1) fails e and e.message == why
    reassign(plant.huda, "Sara", :supervisor, plant.sulfur)
    expect endorse(plant.faisal, plant.sweetening, 1) fails e and e.message == why
    challenge(plant.faisal, plant.sweetening, 1)
    expect plant.standings() == [:awaiting, :challenged, :not_equipped]

    // Sara's new unit didn't endorse Inlet, so Inlet may endorse it.
    plant.give(plant.sulfur, plant.receiver)
    endorse(plant.faisal, plant.sulfur, 2)
  })
}

test "of two units that endorse each other at once, exactly one succeeds" {
  after_dismissals(plant => {
    answers = race(
      () => plant.sara.post_call(
        Server.replies.review(1, plant.inlet, about(0, plant.receiver), :endorsed, "")
      ),
      () => plant.faisal.post_call(
        Server.replies.review(1, plant.sweetening, about(1, plant.receiver), :endorsed, "")
      ),
    )

    expect answers.count(it => it.status() == 200) == 1
    expect answers.count(it => it.contains("nobody in your unit can endorse theirs")) == 1
    expect plant.standings().count(it => it is :endorsed) == 1 and plant.stage() is :open
  })
}

test "an endorsement is saved once and still bars its return, though the server crashes" {
  in_plant(plant => {
    both_dismiss(plant)
    same_call = plant.noura.with_header("idempotency-key", "one-press")
    endorsing = Server.replies.review(1, plant.inlet, about(0, plant.receiver), :endorsed, "")
    _ = simulate(() => same_call.post_call(endorsing))
    same_call.send(endorsing)
    kill()
    start([])
    expect plant.faisal.send(Server.unit_replies.to_lesson(1))[0].wordings[0].reviews.size == 1
    expect endorse(plant.faisal, plant.sweetening, 1) fails e
      and e.message.contains("has endorsed yours")
  })
}

test "the supervisor whose press arrives second is told why, and who else can endorse"
    with test_tabs {
  in_plant(plant => {
    both_dismiss(plant)
    (faisal, noura) = (plant.faisal.open_tab("/lessons/1"), plant.noura.open_tab("/lessons/1"))
    expect faisal.texts(css(".endorsers")) == [
      "Can be endorsed by Noura, Sara, or Khalid.",
      "Can be endorsed by Faisal, Majed, or Khalid.",
    ]
    faisal.click("Endorse Sweetening's dismissal")
    noura.click("Endorse Inlet's dismissal")
    faisal.set_network(:late_request(2s))
    faisal.click("Endorse these words")
    noura.click("Endorse these words")
    wait(20s)
    expect faisal.has_text(css("dialog"), "has endorsed yours for the same lesson")
    faisal.click("Cancel")
    expect faisal.has_text(css(".barred"), "so you can't endorse theirs")
    expect not faisal.is_visible("Endorse Sweetening's dismissal")
    expect noura.texts(css(".endorsers")) == ["Can be endorsed by Khalid."]

    reassign(plant.officer, "Khalid", :crew, plant.sulfur)
    wait(10s)
    expect noura.has_text(css(".endorsers"), "No supervisor is free to endorse this.")
  })
}

test "the page keeps each verdict beside the words that it was for" with test_tabs {
  in_plant(plant => {
    reply(plant.faisal, plant.inlet, dismissal)
    endorse(plant.khalid, plant.inlet, 0)
    tab = plant.khalid.open_tab("/lessons/1")
    tab.click("Challenge Inlet's dismissal")
    expect tab.is_visible("This takes back your endorsement.")
    tab.type("Why you disagree", "The key is left in it.")
    tab.click("Send challenge")
    expect tab.texts(css(".review strong"))
      == ["Endorsed by Khalid (taken back)", "Challenged by Khalid"]
    expect tab.texts(css(".review .words")) == ["The key is left in it."]
    expect tab.texts(css(".progress li .pill"))[0] == "Challenged"

    endorse(plant.noura, plant.inlet, 0)
    reply(plant.faisal, plant.inlet, other_dismissal, was: dismissal)
    wait(10s)
    tab.click("1 earlier wording")
    expect tab.texts(css(".wording .words")) == [other_dismissal.text]
    expect tab.texts(css(".earlier .words")) == [dismissal.text]
    expect tab.texts(css(".history del")) == ["interlocked"]
    expect tab.texts(css(".history .review strong")) == [
      "Endorsed by Khalid (taken back)",
      "Challenged by Khalid (lapsed)",
      "Endorsed by Noura (lapsed)",
    ]
  })
}

test "a supervisor isn't offered as an endorser until they accept their invitation" with test_tabs {
  after_dismissals(plant => {
    endorse(plant.sara, plant.inlet, 0)
    plant.huda.send(Server.people.set_disabled(person_named(plant.huda, "Khalid").id, true))
    (omar, since) =
      (Placement { name: "Omar", role: :supervisor, unit_id: plant.sulfur }, checkpoint())
    plant.huda.send(Server.people.invite(omar, email_of("Omar")))
    (lesson, units) = (plant.noura.open_tab("/lessons/1"), plant.noura.open_tab("/units"))
    expect lesson.has_text(css(".endorsers"), "No supervisor is free to endorse this.")
    expect units.is_visible("Omar (invited)")

    anonymous().send(Server.reset.set_password(mailed_code("Omar", since), "a-password"))
    wait(10s)
    expect lesson.texts(css(".endorsers")) == ["Can be endorsed by Omar."]
    expect units.is_visible("Omar") and not units.screen().contains("invited")
  })
}

// What can happen to someone's account once they've been invited.
type AccountEvent = nothing | accepts | link_expires | invited_again | moved | disabled | restart

test "whatever has happened to an account, it's named as an endorser just if it can endorse" {
  set_time_limit(5m)
  in_plant(plant => {
    reply(plant.faisal, plant.inlet, dismissal)
    omar = Placement { name: "Omar", role: :supervisor, unit_id: plant.sulfur }
    (inviting, since) = (Server.people.invite(omar, email_of("Omar")), checkpoint())
    plant.officer.send(inviting)
    for event in [each(AccountEvent.all), each(AccountEvent.nothing, AccountEvent.accepts)] {
      match event {
        :nothing => {}
        :accepts => {
          wait(1m)
          _ = anonymous()
            .post_call(Server.reset.set_password(mailed_code("Omar", since), "a-password"))
        }
        :link_expires => wait(24h * 8)
        :invited_again => plant.officer.send(inviting)
        :moved => reassign(plant.officer, "Omar", :supervisor, plant.sweetening)
        :disabled => {
          wait(1m)
          plant.officer.send(
            Server.people.set_disabled(person_named(plant.officer, "Omar").id, true)
          )
        }
        :restart => {
          kill()
          start([])
        }
      }
    }

    named = signed_in("admin").send(Server.unit_replies.to_lesson(1))[0].possible_endorsers else []
    signing_in = anonymous().post_call(Server.account.sign_in(email_of("Omar"), "a-password"))
    expect named.has("Omar") == (signing_in.status() == 200)
    if named.has("Omar") { endorse(signed_in("Omar"), plant.inlet, 0) }
  })
}
