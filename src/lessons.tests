import server/scenarios { wait }
import ./plant { day, details_seen, in_plant }

with scenarios

test "a lesson needs a tag, a day that has come, and a due date that hasn't passed" {
  in_plant(plant => {
    usual = plant.lesson()
    (details, refusal) = each(
      (LessonDetails { ..usual, tags: [] }, "Tag at least one kind of equipment."),
      (
        LessonDetails { ..usual, tags: [plant.heater, plant.heater] },
        "Choose each kind of equipment only once.",
      ),
      (LessonDetails { ..usual, happened_on: day("2027-03-02") }, "That day hasn't come yet."),
      (LessonDetails { ..usual, due: day("2027-02-28") }, "That day has already passed."),
    )
    expect plant.post(details) fails e and e.message == refusal
    expect plant.post(usual) == 2
  })
}

test "the day ends at midnight in the plant, three hours before it does in UTC" {
  in_plant(plant => {
    due_today = LessonDetails { ..plant.lesson(), due: day("2027-03-01") }
    wait(11h + 58m)
    expect plant.post(due_today) == 2
    wait(3m)
    expect plant.post(due_today) fails e and e.message == "That day has already passed."
  })
}

test "an overdue lesson can be corrected, but not made due earlier" {
  in_plant(plant => {
    wait(24h * 9)
    plant.edit_lesson(it => it.title = "Door blown open")
    expect details_seen(plant.ali).title == "Door blown open"
    expect plant.edit_lesson(it => it.due = day("2027-03-07")) fails e
      and e.message == "That day has already passed."
  })
}

test "a withdrawn lesson keeps its number, and can't be edited" {
  in_plant(plant => {
    plant.withdraw()
    expect plant.ali.send(Server.lessons.bulletin(1)).withdrawal == "Posted twice."
    expect plant.edit_lesson(it => it.title = "Again") fails e
      and e.message == "That lesson has been withdrawn."
    expect plant.post(plant.lesson()) == 2
  })
}
