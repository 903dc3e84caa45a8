// A reader takes these spellings for one name, so the app has to as well. If a kind of equipment
// could be listed twice, a lesson might be tagged with one twin while the units had the other, and
// no dismissal would need an endorsement.
import calls { Edit }
import random
import test_tabs { css }
import server/scenarios { wait }
import ./account { signed_in }
import ./board
import ./equipment
import ./lessons
import ./main { play }
import ./people { invited }
import ./plant { add_unit, in_plant }
import ./responses { Answer }
import ./samples { lesson_about, plan_for }
import ./steps { reply }

with scenarios

// Each word of a name, as keyboards write it and as it's pasted from a document.
const word_forms: List<List<Text>> = [
  ["H2S", "H₂S", "h2s", "Ｈ２Ｓ", "H 2S", "H-2S"],
  ["flare", "FLARE", "ﬂare", "fla\u{ad}re"],
  ["صمام", "صمّام", "صمـام", "ﺻﻤﺎﻡ"],
  ["أمان", "امان", "ا\u{654}مان"],
  ["K-5", "k–5", "K-٥", "K5", "K 5", "K\u{2212}5"],
]

const gaps: List<Text> = [" ", "  ", "\u{a0}", "\t", " \u{2003}", "", "-", " - ", "\u{2011}"]
const unseen: List<Text> = ["", "", "\u{200f}", "\u{61c}", "\u{200b}", "\u{202b}", "\u{feff}"]

fn one_of(edit rng: random.Rng, choices: [Text]) -> Text { choices[rng.below(choices.size)] }

fn spell(edit rng: random.Rng, words: [List<Text>]) -> Text {
  var name = ""
  for i, forms in words {
    if i > 0 { name.add(one_of(edit rng, gaps)) }
    name.add(one_of(edit rng, unseen) + one_of(edit rng, forms) + one_of(edit rng, unseen))
  }

  name
}

test "a kind, a unit's name and its code are each taken, however they're spelled" (seed: u32) {
  play(() => {
    var rng = random.new(seed)
    (officer, code_forms) = (signed_in("admin"), word_forms[..1])
    _ = officer.send(Server.equipment.add(spell(edit rng, word_forms)))
    _ = add_unit(officer, spell(edit rng, code_forms), spell(edit rng, word_forms), [])

    // A name that really differs is free.
    other = spell(edit rng, word_forms[..4]) + " K-6"
    other_id = officer.send(Server.equipment.add(other))
    _ = add_unit(officer, "SO₂", other, [])

    for _ in 0..5 {
      (name, code) = (spell(edit rng, word_forms), spell(edit rng, code_forms))
      expect officer.send(Server.equipment.add(name)) fails e and e.message.contains("already on")
      expect officer.send(Server.equipment.rename(other_id, Edit.of(other, name))) fails e
        and e.message.contains("already on")
      expect add_unit(officer, "NEW", name, []) fails e and e.message.contains("has that name")
      expect add_unit(officer, code, "New", []) fails e and e.message.contains("has that code")
    }
  })
}

test "each search finds a name, however either is spelled" (seed: u32) with test_tabs {
  set_time_limit(5m)
  play(() => {
    var rng = random.new(seed)
    officer = signed_in("admin")
    kind = officer.send(Server.equipment.add(spell(edit rng, word_forms)))
    pump = officer.send(Server.equipment.add("Pump"))
    for (title, tag) in [("Leak", kind), (spell(edit rng, word_forms), pump), ("Fire", pump)] {
      _ = officer.send(Server.lessons.post(lesson_about(title, [tag])))
    }

    unit_id = add_unit(officer, "IN", "Inlet", [])
    supervisor = invited("Majed", :supervisor, unit_id).0
    for number in [2, 3] { reply(supervisor, unit_id, plan_for(), number: number) }

    (tab, actions) = (officer.open_tab("/new-lesson"), officer.open_tab("/actions"))
    for first in 0..word_forms.size - 1 {
      typed = spell(edit rng, word_forms[first..first + 2])
      found = officer.send(Server.board.list(:everything, typed, 1))
      expect found.cards.map(card => card.number) == [2, 1]
      tab.type("Equipment involved", typed)
      expect tab.count(css("[role=option]")) == 1
      actions.type(css("input[type=search]"), typed)
      expect actions.texts(css(".row-link")).map(it => it.first_bytes(5)) == ["L-002"]
    }
  })
}

test "a knock out drum is listed once, and found, with or without its space" with test_tabs {
  in_plant(plant => {
    huda = plant.huda
    drum = huda.send(Server.equipment.add("Knock out drum"))
    refusal = "“Knock out drum” is already on the list."
    for twin in ["Knockout drum", "Knock-out drum"] {
      expect huda.send(Server.equipment.add(twin)) fails e and e.message == refusal
      expect huda.send(Server.equipment.rename(plant.flare, Edit.of("Flare", twin))) fails e
        and e.message == refusal
    }

    _ = huda.send(Server.equipment.add("KO drum"))
    _ = huda.send(Server.lessons.post(lesson_about("Carry-over", [drum])))
    tab = huda.open_tab("/new-lesson")
    tab.type("Equipment involved", "knockout")
    expect tab.texts(css("[role=option]")) == ["Knock out drum"]
    tab.visit("/")
    tab.type("Search lessons", "knockout")
    wait(1s)
    expect tab.texts(css(".lesson-row h2")) == ["Carry-over"]

    _ = add_unit(huda, "T1", "Train 1", [])
    expect add_unit(huda, "T2", "Train-1", []) fails e and e.message.contains("has that name")
    _ = add_unit(huda, "T11", "Train 11", [])
  })
}

test "a search joins the words of an account only from the start of one, and never two parts" {
  in_plant(plant => {
    _ = plant.post(lessons.LessonDetails {
      ..plant.lesson("Flashback"),
      story: "The knock out drum was leaking as we drained it.",
      advice: "Check each blow-down valve and by pass, or stop it.",
    })

    for (search, is_found) in [
      ("knockout", true), ("knock-out-drum", true), ("blowdown", true), ("by-pass", true),
      ("l002", true), ("rained", true), ("gas", false), ("pit", false), ("flashbackpig", false),
    ] {
      found = plant.ali.send(Server.board.list(:everything, search, 1))
      expect found.cards.any(card => card.number == 2) == is_found
    }
  })
}

test "both searches find a lesson by its number and title, and each by what else it shows"
    with test_tabs {
  in_plant(plant => {
    plant.edit_lesson(it => {
      it.title = "H₂S leak"
      it.story = "The knock out drum overflowed."
    })

    reply(plant.majed, plant.inlet, plan_for(responsible: "Omar"))
    (on_board, on_actions) = (plant.huda.open_tab("/"), plant.huda.open_tab("/actions"))
    for (search, lessons_found, plans_found) in [
      ("leak h2s", 1, 1), ("l001", 1, 1), ("-", 1, 1),
      ("knockout", 1, 0), ("pigreceiver", 1, 0),
      ("Omar", 0, 1), ("h2s omar", 0, 1), ("inlet", 0, 1),
    ] {
      on_board.type("Search lessons", search)
      on_actions.type(css("input[type=search]"), search)
      wait(1s)
      expect on_board.count(css(".lesson-row")) == lessons_found
      expect on_actions.count(css(".row-link")) == plans_found
    }
  })
}

test "a hyphen alone matches every name, but still counts as text" with test_tabs {
  in_plant(plant => {
    reply(plant.majed, plant.inlet, Answer { stance: :changed, text: "-" })
    expect plant.standings()[0] is :to_be_checked
    tab = plant.huda.open_tab("/units")
    tab.click("Edit Sulfur")
    tab.type("Equipment in this unit", "-")
    expect tab.texts(css("[role=option]")) == ["Flare", "H₂S detector", "Pig receiver"]
    tab.focus("Name")  // This closes the list, which may be over the button.
    tab.click("Save")
    expect tab.has_text(css("dialog"), "“-” hasn't been chosen")
  })
}
