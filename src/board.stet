// The list of lessons, and the figures above it.
import text_search
import server/backend { Now, User }
import ../share/numbering { lesson_code }
import ../share/plant_time
import ../share/severity { Severity }
import ../share/standing { Shelf }
import ./access
import ./equipment
import ./lessons
import ./progress { Progress }
import ./records { Lesson }
import ./state { State }

pub data LessonCard {
  key number: Int,
  title: Text,
  severity: Severity,
  tag_names: List<Text>,
  progress: Progress,
}

// These are for the whole plant, whatever is being searched for. `open` includes `overdue`.
pub data Totals { open: Int, overdue: Int, waiting_dismissals: Int, complete: Int }

pub data BoardPage { totals: Totals, cards: List<LessonCard>, page: Size, page_count: Size }

const page_size = 12

export query list(
  user: User,
  db: State,
  now: Now,
  shelf: Shelf,
  search: Text,
  page: Int,
) -> BoardPage {
  _ = access.viewer(db, user)
  cards = all_cards(db, now)
  var found = cards.filter(card => shelf.holds(card.progress.stage) and matches(db, card, search))
  if shelf is :open { found.sort_by(card => card.progress.days_left) }

  page_count = max(1, found.size.ceil_div(page_size))
  shown_page = page.clamp(1, page_count)
  start = (shown_page - 1) * page_size
  BoardPage {
    totals: totals_of(cards),
    cards: found[start..min(start + page_size, found.size)],
    page: shown_page,
    page_count,
  }
}

// Returns every lesson, newest first.
pub fn all_cards(db: State, now: Moment) -> List<LessonCard> {
  db.lessons.all().reversed().map(row => card_for(db, row.key(), row.value(), now))
}

fn card_for(db: State, number: Int, lesson: Lesson, now: Moment) -> LessonCard {
  LessonCard {
    number,
    title: lesson.report.title,
    severity: lesson.report.severity,
    tag_names: equipment.names(db, lesson.tags),
    progress: progress.work_out(db, lesson, db.responses_to(number), plant_time.date_at(now)),
  }
}

fn matches(db: State, card: LessonCard, search: Str) -> Bool {
  if search.is_blank() { return true }
  report = lessons.find(db, card.number).report
  tags = card.tag_names.join(" ")
  text = text_search.fold(
    "{lesson_code(card.number)} {card.title} {tags} {report.story} {report.advice}"
  )
  text_search.fold(search).split(' ').list().all(word => text.contains(word))
}

fn totals_of(cards: [LessonCard]) -> Totals {
  open = cards.filter(card => card.progress.stage.is_open)
  statuses = open.flat_map(card => card.progress.statuses)
  Totals {
    open: open.size,
    overdue: open.count(card => card.progress.stage is :overdue),
    waiting_dismissals: statuses.count(status => status.standing.needs_endorsement()),
    complete: cards.count(card => card.progress.stage is :complete),
  }
}

// What one unit has left to settle, among the open lessons.
pub data Backlog { key name: Text, unsettled: Int = 0, overdue: Int = 0 }

// Returns the units that are behind, with the worst first.
export query backlogs(user: User, db: State, now: Now) -> List<Backlog> {
  _ = access.viewer(db, user)
  var by_unit = Map<Text, Backlog>()
  for card in all_cards(db, now).filter(it => it.progress.stage.is_open) {
    for status in card.progress.statuses.filter(it => not it.standing.is_settled) {
      edit backlog = by_unit.get_or_insert(status.unit_id, Backlog { name: status.name })
      backlog.unsettled += 1
      if card.progress.stage is :overdue { backlog.overdue += 1 }
    }
  }

  by_unit.values().sorted_by(it => (-it.overdue, -it.unsettled, it.name[..]))
}
