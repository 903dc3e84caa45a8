import calls { CallError, Edit, Seen }
import test_tabs { css }
import server/scenarios { Reply, anonymous }
import ./account
import ./comments
import ./equipment
import ./lessons { LessonDetails }
import ./people { Placement }
import ./plant { in_plant }
import ./samples { dismissal }
import ./steps { reply }
import ./units { UnitDetails }

with scenarios

test "wherever text is needed, an invisible one is refused with a reason" {
  in_plant(plant => {
    (officer, usual, mark) = (plant.officer, plant.lesson(), "\u{200f}")
    untitled = LessonDetails { ..usual, title: mark }
    var answers: List<Reply> = [
      officer.post_call(Server.lessons.post(untitled)),
      officer.post_call(Server.lessons.post(LessonDetails { ..usual, story: mark })),
      officer.post_call(Server.lessons.post(LessonDetails { ..usual, advice: mark })),
      officer.post_call(Server.lessons.update(1, Edit.of(usual, untitled))),
      officer.post_call(Server.lessons.withdraw(1, Seen.of(usual), mark)),
      officer.post_call(Server.equipment.add(mark)),
      officer.post_call(Server.equipment.rename(plant.detector, Edit.of("H₂S detector", mark))),
      officer.post_call(Server.units.add(UnitDetails { code: mark, name: "Utilities" })),
      officer.post_call(Server.units.add(UnitDetails { code: "UTL", name: mark })),
      officer.post_call(
        Server.people.invite(Placement { name: mark, role: :waiting }, "omar@example.com")
      ),
      anonymous().post_call(Server.account.join(mark, "omar@example.com", "a-password", none)),
    ]

    reply(plant.faisal, plant.inlet, dismissal)
    answers.push(plant.ali.post_call(Server.comments.add(1, plant.inlet, Seen.of(0), mark)))
    for answer in answers { expect answer.contains("Fill this in.") }
  })
}

test "a supervisor whose reply looks empty is told so, and can go on typing" with test_tabs {
  in_plant(plant => {
    tab = plant.faisal.open_tab("/lessons/1")
    tab.click("Write your unit's reply")
    tab.click("Yes, so we changed something")
    tab.type("What we changed", "\u{200f}")
    tab.click("Send reply")
    expect tab.is_visible("Fill this in.") and tab.is_focused("What we changed")
    tab.type("What we changed", "\u{200f}ركبنا مقياسا ثانيا")
    tab.click("Send reply")
    expect tab.texts(css(".wording .words")) == ["\u{200f}ركبنا مقياسا ثانيا"]
  })
}
