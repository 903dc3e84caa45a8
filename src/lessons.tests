import tasks
import test_tabs { css, role }
import server/scenarios { kill, start, wait }
import ./people { invited, person_named }
import ./plant { in_plant }
import ./samples { day, dismissal, lesson_about }
import ./steps { details_seen, reply }
import ./stories { after_dismissals }

with scenarios

test "a lesson needs a tag, a day that has come, and a due date that hasn't passed" {
  in_plant(plant => {
    usual = plant.lesson()
    (details, refusal) = each(
      (LessonDetails { ..usual, tags: [] }, "Tag at least one kind of equipment."),
      (
        LessonDetails { ..usual, tags: [plant.detector, plant.detector] },
        "Choose each kind of equipment only once.",
      ),
      (LessonDetails { ..usual, happened_on: day("2027-03-02") }, "That day hasn't come yet."),
      (LessonDetails { ..usual, due: day("2027-02-28") }, "That day has already passed."),
    )
    expect plant.post(details) fails e and e.message == refusal
    expect plant.post(usual) == 2
  })
}

test "the day ends at midnight in the plant, three hours before it does in UTC" {
  in_plant(plant => {
    due_today = LessonDetails { ..plant.lesson(), due: day("2027-03-01") }
    wait(11h + 58m)
    expect plant.post(due_today) == 2
    wait(3m)
    expect plant.post(due_today) fails e and e.message == "That day has already passed."
  })
}

test "an overdue lesson can be corrected, but not made due earlier" {
  in_plant(plant => {
    wait(24h * 9)
    plant.edit_lesson(it => it.title = "Door blown open")
    expect details_seen(plant.ali).title == "Door blown open"
    expect plant.edit_lesson(it => it.due = day("2027-03-07")) fails e
      and e.message == "That day has already passed."
  })
}

test "a withdrawn lesson keeps its number, and can't be edited" {
  in_plant(plant => {
    plant.withdraw()
    expect plant.ali.send(Server.lessons.bulletin(1)).withdrawal == "Posted twice."
    expect plant.edit_lesson(it => it.title = "Again") fails e
      and e.message == "That lesson has been withdrawn."
    expect plant.post(plant.lesson()) == 2
  })
}

test "an officer posts a lesson, corrects it and withdraws it, while a crew member reads"
    with test_tabs {
  in_plant(plant => {
    office = plant.officer.open_tab("/")
    office.click("Post a lesson")
    expect office.value("Replies due by") == "2027-03-15"
    office.type("Title", "Flashback")
    office.type("What happened", "The purge was cut short.")
    office.type("What every unit should check", "Time your purge.")
    office.type("Day it happened", "2027-02-27")
    office.type("How bad it could have been", "fatal")
    office.click("Post to every unit")
    expect office.is_visible("Tag at least one kind of equipment.")
    office.type("Equipment involved", "detector")
    office.click(role(:option, "H₂S detector"))
    office.click("Post to every unit")
    expect office.address() == "/lessons/2"

    crew = plant.ali.open_tab("/lessons/2")
    expect crew.texts(css(".bulletin .words")) == ["The purge was cut short.", "Time your purge."]
    expect crew.texts(css(".bulletin .tag")) == ["H₂S detector"]
    expect crew.is_visible("What happened on Feb 27, 2027") and crew.is_visible("Fatal potential")
    expect crew.has_text(css(".bulletin .byline"), "Posted by Safety Officer, Mar 1, 2027, 12:00")
    expect not crew.is_visible("Edit") and not crew.is_visible("Withdraw")

    expect not plant.ali.open_tab("/lessons/2/edit").is_visible("Save")

    office.click("Edit")
    office.type("Title", "Flashback at light-off")
    office.click("Save")
    office.click("Withdraw")
    office.type("Reason", "Posted twice.")
    office.click("Withdraw lesson")
    wait(10s)
    expect crew.texts(css("h1")) == ["Flashback at light-off"]
    expect crew.is_visible("This lesson has been withdrawn: Posted twice.")
    crew.visit("/lessons/3")
    expect crew.is_visible("There's no lesson with that number.")
  })
}

test "an officer's correction stays on the screen when a first reply comes" with test_tabs {
  in_plant(plant => {
    office = plant.officer.open_tab("/lessons/1/edit")
    office.type("What happened", "The gauge was isolated, and read zero.")
    reply(plant.faisal, plant.inlet, dismissal)
    wait(10s)
    expect office.is_visible("What happened")
    expect office.value("What happened") == "The gauge was isolated, and read zero."
  })
}

test "whatever an officer had changed when a first reply came, they can still move the due date"
    with test_tabs {
  in_plant(plant => {
    (field, typed) = each(
      ("Title", "Door blown open"),
      ("Title", ""),
      ("What happened", "The gauge was isolated."),
      ("What every unit should check", "Check the hinges too."),
      ("Day it happened", "2027-02-25"),
      ("Day it happened", ""),
      ("How bad it could have been", "fatal"),
    )
    office = plant.officer.open_tab("/lessons/1/edit")
    office.type(field, typed)
    office.type("Replies due by", "2027-04-01")
    reply(plant.faisal, plant.inlet, dismissal)
    wait(10s)

    // Nothing is dropped until they say so.
    office.click("Save")
    expect details_seen(plant.ali) == plant.lesson()
    expect office.is_visible(field) and office.value(field) == typed

    office.click("Undo my changes to the account")
    expect not office.is_visible(field)
    office.click("Save")
    expect details_seen(plant.ali) == LessonDetails { ..plant.lesson(), due: day("2027-04-01") }
  })
}

test "a lesson names the officer who corrected it and who withdrew it, for good" with test_tabs {
  after_dismissals(plant => {
    number = plant.officer.send(Server.lessons.post(lesson_about("Flashback", [plant.flare])))
    office = plant.huda.open_tab("/lessons/{number}/edit")
    office.click("Save")
    expect office.address() == "/lessons/{number}"
    office.close()
    wait(1h)
    plant.edit_lesson(it => it.title = "Flashback at light-off", number: number)
    wait(1h)
    plant.withdraw(number)
    if each(false, true) {
      huda_id = person_named(plant.officer, "Huda").id
      plant.officer.send(Server.people.set_disabled(huda_id, true))
      expect plant.officer.send(Server.people.withdraw(huda_id)) fails _
      kill()
      start([])
    }

    lines = plant.khalid.open_tab("/lessons/{number}").texts(css(".bulletin .byline"))
    expect lines == [
      "Posted by Safety Officer, Mar 1, 2027, 12:00 PM",
      "Corrected by Huda, Mar 1, 2027, 1:00 PM",
      "Withdrawn by Huda, Mar 1, 2027, 2:00 PM",
    ]
  })
}

test "a change to any part of a lesson adds a line, and a save that changes nothing adds none" {
  in_plant(plant => {
    plant.edit_lesson(it => it.title = "Door blown open")
    plant.edit_lesson(it => it.story = "The gauge was isolated.")
    plant.edit_lesson(it => it.advice = "Check the hinges too.")
    plant.edit_lesson(it => it.severity = :fatal)
    plant.edit_lesson(it => it.happened_on = day("2027-02-25"))
    plant.edit_lesson(it => it.due = day("2027-04-01"))
    plant.tag(plant.detector)
    plant.edit_lesson(_ => {})
    plant.edit_lesson(it => it.tags.reverse())
    plant.edit_lesson(it => it.tags = [plant.detector])
    expect plant.edit_lesson(it => it.tags = []) fails _
    expect plant.ali.send(Server.lessons.bulletin(1)).corrections.size == 8
  })
}

test "of two officers who correct a lesson at once, the line names the one whose words were saved" {
  in_plant(plant => {
    (names, officers) = (["Safety Officer", "Huda"], [plant.officer, plant.huda])
    answers = simulate(only: [], () => tasks.map_index(2, i => {
      officers[i].post_call(
        Server.lessons.update(1, Edit.of(plant.lesson(), plant.lesson(names[i])))
      )
    }))

    expect answers.count(it => it.status() == 200) == 1
    shown = plant.ali.send(Server.lessons.bulletin(1))
    expect shown.corrections.map(it => it.officer) == [shown.details.title]
  })
}
