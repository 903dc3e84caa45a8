// The lessons and the answers that scenes send.
import time
import ./lessons { LessonDetails }
import ./responses { Answer, Plan }

pub fn day(text: Str) -> time.Date { time.Date.parse(text) else panic("not a date") }

pub fn lesson_about(title: Str, tags: List<Text>) -> LessonDetails {
  LessonDetails {
    title,
    story: "A blocked gauge read zero.",
    advice: "Prove that the barrel is vented.",
    happened_on: day("2027-02-26"),
    tags,
    due: day("2027-03-08"),
  }
}

pub const dismissal: Answer = Answer { stance: :dismissed, text: "Ours is interlocked." }
pub const other_dismissal: Answer = Answer { stance: :dismissed, text: "Ours is welded shut." }
pub const weak_change: Answer = Answer { stance: :changed, text: "We told the crew." }
pub const sound_change: Answer = Answer { stance: :changed, text: "We fitted a second gauge." }

pub fn plan_for(
  target: Str = "2027-06-30",
  text: Str = "Fit a door interlock.",
  meanwhile: Str = "Two people prove that the barrel is vented.",
  responsible: Str = "The maintenance planner",
) -> Answer {
  Answer { stance: :planned(Plan { meanwhile, responsible, target: day(target) }), text }
}
