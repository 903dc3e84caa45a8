// What a dialog shows and offers once its reply or its lesson has changed under it.
import test_tabs { css }
import server/scenarios { wait }
import ./buttons { Button, typed }
import ./plant { in_plant }
import ./responses { Stance }
import ./samples { dismissal, other_dismissal, plan_for, sound_change }
import ./steps { reply, send_back }

with scenarios, test_tabs

table heading_for(stance: Stance) -> Str {
  :dismissed  => "Inlet says it can't happen there"
  :changed    => "Inlet's reply now reports a change"
  :planned(_) => "Inlet's reply is now a plan"
}

test "an open review follows each rewording, and offers a verdict only on a dismissal" {
  set_time_limit(2m)
  in_plant(plant => {
    reply(plant.faisal, plant.inlet, dismissal)
    button = each(Button.endorse, Button.challenge)
    tab = button.get_ready()
    var current = copy dismissal
    for answer in [
      each(other_dismissal, sound_change),
      each(dismissal, other_dismissal, sound_change, plan_for()),
    ] {
      reply(plant.faisal, plant.inlet, answer, was: current)
      current = answer
      wait(10s)
      is_dismissal = answer.stance is :dismissed
      expect tab.texts(css("dialog h2")) == [heading_for(answer.stance)]
      expect tab.texts(css("dialog blockquote")) == [answer.text]
      expect tab.has_text(css("dialog"), "It needs no review.") != is_dismissal
      expect tab.texts(css("dialog button"))
        == if is_dismissal { [button.label, "Cancel"] } else { ["Close"] }
      expect button.has_kept_typing(tab)
    }

    if current.stance is :dismissed {
      for _ in 0..2 { tab.click(button.label) }
    } else {
      tab.click("Close")
    }

    notes = plant.reply_of(plant.inlet).wordings.flat_map(it => it.reviews.map(given => given.note))
    expect notes == if current.stance is :dismissed { [typed] } else { [] }
    expect tab.count(css("dialog[open]")) == 0
  })
}

test "an open review or check offers nothing once the reply has been sent back" {
  in_plant(plant => {
    button = each(Button.endorse, Button.challenge, Button.accept, Button.send_back)
    reply(plant.faisal, plant.inlet, button.answers().0)
    tab = button.get_ready()
    send_back(plant.huda, plant.inlet, 0)
    wait(10s)
    expect tab.texts(css("dialog button")) == ["Close"]
    expect tab.texts(css("dialog [role=status]")) == [
      match button {
        :accept => "It can no longer be accepted."
        :send_back => "It can no longer be sent back."
        else => "A safety officer has sent it back. It needs no review."
      },
    ]
    expect button.has_kept_typing(tab)
  })
}

test "once the lesson is withdrawn, a check or an adoption offers nothing, and a verdict is refused" {
  in_plant(plant => {
    reply(plant.majed, plant.inlet, dismissal)
    button = each(Button.send_back, Button.adopt, Button.endorse)
    tab = button.get_ready()
    plant.withdraw()
    wait(10s)
    if button is :endorse {
      tab.click(button.label)
      expect tab.has_text(css("dialog"), "That lesson has been withdrawn.")
    } else {
      deed = if button is :adopt { "adopted" } else { "sent back" }
      expect tab.texts(css("dialog [role=status]")) == ["It can no longer be {deed}."]
      expect tab.texts(css("dialog button")) == ["Close"]
    }

    expect button.has_kept_typing(tab)
  })
}
