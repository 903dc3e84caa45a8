// A unit may answer with a plan, which never settles it.
import test_tabs { BrowserTab, css }
import server/scenarios { wait }
import ./responses { Answer, Objection, Plan }
import ./samples { dismissal, plan_for }
import ./steps { accept, challenge, endorse, reply }
import ./stories { awaiting_inlet }

with scenarios, test_tabs

fn type_plan(tab: BrowserTab) {
  tab.click("Write your unit's reply")
  tab.click("Yes, and we plan a change")
  tab.type("What will change", "Fit a door interlock.")
  tab.type("What keeps people safe meanwhile", "Two people prove that the barrel is vented.")
  tab.type("Who's responsible", "The maintenance planner")
  tab.type("Target date", "2027-06-30")
}

test "the form points at the part of a plan that's missing, too long or past" {
  set_time_limit(2m)
  awaiting_inlet(plant => {
    tab = plant.majed.open_tab("/lessons/1")
    type_plan(tab)
    (field, typed, message) = each(
      ("Target date", Text("2027-02-28"), "That day has already passed."),
      ("What keeps people safe meanwhile", " ", "Fill this in, with up to 1,000 characters."),
      (
        "What keeps people safe meanwhile",
        "غ".repeat(1_001),
        "Fill this in, with up to 1,000 characters.",
      ),
      ("What keeps people safe meanwhile", "\u{200f}", "Fill this in."),
      ("Who's responsible", "غ".repeat(101), "Enter a name of up to 100 characters."),
      ("Who's responsible", "\u{200f}", "Fill this in."),
    )
    tab.type(field, typed)
    tab.click("Send reply")
    expect tab.is_visible(message) and tab.attribute(field, "aria-invalid") == "true"
    expect plant.standings()[0] is :unanswered
  })
}

test "a plan is shown whole, is agreed by an officer and not by peers, and settles nothing" {
  awaiting_inlet(plant => {
    tab = plant.majed.open_tab("/lessons/1")
    type_plan(tab)
    tab.click("Send reply")
    expect plant.reply_of(plant.inlet).wordings.map(it => it.answer) == [plan_for()]
    facts: List<Text> = [
      "Two people prove that the barrel is vented.",
      "The maintenance planner",
      "Jun 30, 2027",
    ]
    expect tab.texts(css(".wording .plan dd")) == facts
    expect plant.standings()[0] is :to_be_checked
    expect endorse(plant.khalid, plant.inlet, 2) fails e
      and e.message == Objection.is_a_plan.message
    expect challenge(plant.khalid, plant.inlet, 2) fails e
      and e.message == Objection.is_a_plan.message

    office = plant.huda.open_tab("/lessons/1")
    office.click("Accept Inlet's reply")
    expect office.texts(css("dialog .plan dd")) == facts
    expect office.has_text(css("dialog"), "The target becomes the unit's deadline.")
    office.click("Accept these words")
    expect office.texts(css(".progress .pill"))[..2] == ["Open", "Plan agreed"]

    wait(10s)
    tab.click("Reword")
    tab.type("Target date", "2027-09-30")
    tab.click("Send reply")
    tab.click("1 earlier wording")
    expect tab.texts(css(".history del")) == ["Jun"] and tab.texts(css(".history ins")) == ["Sep"]

    tab.click("Reword")
    tab.click("Yes, so we changed something")
    tab.click("Send reply")
    expect plant.reply_of(plant.inlet).wordings[2].answer.stance is :changed
  })
}

test "changing any part of a plan is a rewording" {
  awaiting_inlet(plant => {
    reply(plant.majed, plant.inlet, plan_for())
    accept(plant.huda, plant.inlet, 2)
    reply(plant.faisal, plant.inlet, plan_for(), was: plan_for())
    expect plant.standings()[0] is :plan_agreed
    changed = each(
      plan_for("2027-06-29"),
      plan_for(text: "Weld it."),
      plan_for(meanwhile: "A lock."),
      plan_for(responsible: "Omar"),
    )
    reply(plant.faisal, plant.inlet, changed, was: plan_for())
    expect plant.standings()[0] is :to_be_checked
  })
}

test "a target may be today in the plant, and may be kept once it has passed" {
  awaiting_inlet(plant => {
    (first, second) = (plan_for("2027-03-01"), plan_for("2027-03-01", responsible: "Omar"))
    wait(11h + 58m)
    reply(plant.majed, plant.inlet, first)
    wait(3m)
    reply(plant.majed, plant.inlet, second, was: first)
    expect reply(plant.noura, plant.sweetening, first, was: dismissal) fails e
      and e.message == "That day has already passed."
  })
}
