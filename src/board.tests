import test_tabs { BrowserTab, css, role }
import server/scenarios { wait }
import ./lessons { LessonDetails }
import ./plant { in_plant }
import ./samples { sound_change }
import ./steps { accept, reply }
import ./stories { busy_week, complete_lesson }

with scenarios, test_tabs

fn codes(tab: BrowserTab) -> List<Text> { tab.texts(css(".lesson-row .lesson-code")) }

test "the board counts the lessons, and lists the open ones by when they're due" {
  in_plant(plant => {
    busy_week(plant)
    tab = plant.ali.open_tab("/")
    expect tab.texts(css(".stats dd")) == ["4", "1", "3", "1"]
    expect codes(tab) == ["L-003", "L-005", "L-006", "L-001"]
    expect tab.texts(css(".lesson-row .pill"))
      == ["2 days overdue", "Due today", "Due tomorrow", "Due Mar 8, 2027"]
    expect tab.texts(css(".lesson-row .byline"))[2..]
      == ["0 of 3 units settled", "1 of 3 units settled"]
    lamps = [1, 2, 3].map(n => tab.name_of(css(".lesson-row:last-child .lamp:nth-child({n})")))
    expect lamps
      == ["Inlet: Challenged", "Sweetening: Needs endorsement", "Sulfur: No such equipment"]
    expect tab.texts(css(".lamp.standing-awaiting")) == ["IN", "SW"]
    expect tab.texts(css(".lesson-row:last-child :is(.severity, .tag)"))
      == ["Serious potential", "Pig receiver"]
    expect not tab.is_visible("Post a lesson")

    tab.click(role(:tab, "Complete"))
    expect codes(tab) == ["L-002"]
    tab.click(role(:tab, "All"))
    expect codes(tab) == ["L-006", "L-005", "L-004", "L-003", "L-002", "L-001"]
    expect tab.texts(css(".lesson-row .pill"))[2] == "Withdrawn"

    for number in [5, 6] { complete_lesson(plant, number) }
    wait(10s)
    expect tab.texts(css(".stats dd")) == ["2", "1", "3", "3"]
  })
}

test "a search finds a lesson by its number, its words or its tags" {
  in_plant(plant => {
    _ = plant.post(LessonDetails {
      ..plant.lesson("Flashback"),
      story: "A short purge.",
      tags: [plant.detector],
    })

    tab = plant.ali.open_tab("/")
    for words in ["l-002", "FLASH", "purge  detector"] {
      tab.type("Search lessons", words)
      wait(1s)
      expect codes(tab) == ["L-002"] and tab.texts(css(".stats dd"))[0] == "2"
    }

    tab.type("Search lessons", "purge receiver")
    wait(1s)
    expect tab.is_visible("No lesson on this tab matches that search.")
  })
}

test "the second page starts where the first one ends" {
  in_plant(plant => {
    for _ in 0..13 { _ = plant.post(plant.lesson()) }
    tab = plant.ali.open_tab("/?shelf=everything")
    expect codes(tab).size == 12 and codes(tab)[11] == "L-003"
    tab.visit("/?shelf=everything&page={each(2, 99)}")
    expect codes(tab) == ["L-002", "L-001"]
  })
}

test "the officer sees which units are behind, with the worst first" {
  in_plant(plant => {
    busy_week(plant)
    reply(plant.noura, plant.sweetening, sound_change, number: 3)
    accept(plant.officer, plant.sweetening, 1, number: 3)
    tab = plant.officer.open_tab("/")
    expect tab.texts(css(".behind bdi")) == ["Inlet", "Sulfur", "Sweetening"]
    expect tab.texts(css(".behind span"))
      == ["1 overdue", "4 to settle", "1 overdue", "3 to settle", "3 to settle"]
  })
}
