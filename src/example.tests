// Follows the example in README.md, step by step. If this has to change, so does that.
import test_tabs { BrowserTab, css, open_tab }
import server/scenarios { Checkpoint, checkpoint, wait }
import ./account { email_of, mailed_code, sign_in_by_form, signed_in }
import ./main { play }
import ./units

with scenarios, test_tabs

fn set_up_plant(tab: BrowserTab) {
  tab.click("Equipment")
  tab.click("Add a gas plant's usual kinds")
  tab.click("Units")
  for (name, code) in [("Inlet", "IN"), ("Sweetening", "SW")] {
    tab.click("Add a unit")
    tab.type("Name", name)
    tab.type("Short code", code)
    tab.type("Equipment in this unit", "Pig receiver")
    tab.press("enter")
    tab.click("Add unit")
  }

  tab.click("People")
  listed = signed_in("admin").send(Server.units.list())
  for i, name in ["Faisal", "Noura"] {
    tab.click("Invite someone")
    tab.type("Their email", email_of(name))
    tab.type("Their name", name)
    tab.type("Their role", "supervisor")
    tab.type("Their unit", listed[i].id)
    tab.click("Invite")
  }
}

fn post_lesson(tab: BrowserTab) {
  tab.click("Lessons")
  tab.click("Post a lesson")
  tab.type("Title", "Door opened under pressure")
  tab.type("What happened", "A blocked gauge read zero.")
  tab.type("What every unit should check", "Prove that the barrel is vented.")
  tab.type("Equipment involved", "Pig receiver")
  tab.press("enter")
  wait(30s)  // The notices of the invitations cover the button until they fade.
  tab.click("Post to every unit")
  expect tab.address() == "/lessons/1"
}

fn accept_invitation(tab: BrowserTab, name: Str, since: Checkpoint) {
  tab.visit("/reset#{mailed_code(name, since)}")
  tab.type("Password", "a-long-password")
  tab.click("Set password")
  tab.click("Sign in with it")
  sign_in_by_form(tab, name, "a-long-password")
}

fn send_reply(tab: BrowserTab, choice: Str, text: Str) {
  tab.click("Write your unit's reply")
  tab.click(choice)
  tab.type(css("form#reply textarea"), text)
  tab.click("Send reply")
}

// The lesson's stage, and then how Inlet and Sweetening stand.
fn badges(tab: BrowserTab) -> List<Text> { tab.texts(css(".progress .pill")) }

test "a newcomer goes from an empty board to a complete lesson, with an endorsed dismissal" {
  set_time_limit(3m)
  play(() => {
    (tab, since, lesson) = (open_tab("/"), checkpoint(), css(".lesson-row"))
    sign_in_by_form(tab, "admin", "a-password")
    set_up_plant(tab)
    post_lesson(tab)

    accept_invitation(tab, "Faisal", since)
    tab.click(lesson)
    send_reply(tab, "No, it can't happen here", "Our door is interlocked.")
    expect badges(tab) == ["Open", "Needs endorsement", "No reply yet"]

    accept_invitation(tab, "Noura", since)
    tab.click(lesson)
    tab.click(css("button", text: "Endorse"))
    tab.click("Endorse these words")
    send_reply(tab, "Yes, so we changed something", "We fitted a second gauge.")
    expect badges(tab) == ["Open", "Dismissal endorsed", "To be checked"]

    tab.click("Sign out")
    sign_in_by_form(tab, "admin", "a-password")
    tab.click(lesson)
    tab.click(css("button", text: "Accept"))
    tab.click("Accept these words")
    expect badges(tab) == ["Complete", "Dismissal endorsed", "Change verified"]
  })
}
