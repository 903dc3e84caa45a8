// The list of lessons, and the figures above it.
import server/backend { Now, User }
import ../share/numbering { lesson_names }
import ../share/plant_time
import ../share/severity { Severity }
import ../share/spelling { Names, Prose, SearchWord }
import ../share/standing { Shelf }
import ./access
import ./equipment
import ./lessons
import ./progress { Progress, is_complete, is_open }
import ./state { State }

pub data LessonCard {
  key number: Int,
  title: Text,
  severity: Severity,
  tag_names: List<Text>,
  progress: Progress,
}

// These are for the whole plant, whatever is being searched for. `open` includes `overdue`.
pub data Totals { open: Int, overdue: Int, waiting_dismissals: Int, complete: Int }

pub data BoardPage { totals: Totals, cards: List<LessonCard>, page: Size, page_count: Size }

const page_size = 12

export query list(
  user: User,
  db: State,
  now: Now,
  shelf: Shelf,
  search: Text,
  page: Int,
) -> BoardPage {
  claim succeeds == access.belongs(db, user)
  claim if succeeds {
    result.totals.complete == newest_first(db).count(it => is_complete(db, it))
  }

  claim if succeeds {
    result.totals.open == newest_first(db).count(it => is_open(db, it))
  }

  claim if succeeds {
    every card in result.cards {
      has_true_stage(db, card)
        and if shelf is :complete { is_complete(db, card.number) }
        and if shelf is :open { is_open(db, card.number) }
    }
  }

  // The Complete tab's pages leave out no complete lesson.
  claim if succeeds and shelf is :complete and search.is_blank() {
    numbers = newest_first(db).filter(it => is_complete(db, it))
    result.page_count * page_size >= numbers.size
      and result.page == page.clamp(1, result.page_count)
      and result.cards.map(card => card.number)
        == numbers[(result.page - 1) * page_size..min(result.page * page_size, numbers.size)]
  }

  _ = access.viewer(db, user)
  cards = all_cards(db, now)
  found = on_shelf(db, cards, shelf, search)
  page_count = max(1, found.size.ceil_div(page_size))
  shown_page = page.clamp(1, page_count)
  start = (shown_page - 1) * page_size
  BoardPage {
    totals: totals_of(cards),
    cards: found[start..min(start + page_size, found.size)],
    page: shown_page,
    page_count,
  }
}

fn on_shelf(db: State, cards: [LessonCard], shelf: Shelf, search: Str) -> List<LessonCard> {
  proved require every card in cards { has_true_stage(db, card) }
  claim succeeds and every card in result {
    has_true_stage(db, card) and shelf.holds(card.progress.stage)
  }

  claim if succeeds and shelf is :complete and search.is_blank() {
    result.map(card => card.number)
      == cards.map(card => card.number).filter(it => is_complete(db, it))
  }

  words = spelling.search_words(search)
  var found = cards.filter(card => shelf.holds(card.progress.stage) and matches(db, card, words))
  if shelf is :open { found.sort_by(card => card.progress.days_left) }
  found
}

// Returns every lesson, newest first.
pub fn all_cards(db: State, now: Moment) -> List<LessonCard> {
  claim result.map(card => card.number) == newest_first(db)
  claim every card in result { has_true_stage(db, card) }

  db.lessons.all().keys().reversed().map(number => card_for(db, number, now))
}

spec fn newest_first(db: State) -> [Int] { db.lessons.entries().map(it => it.0).reversed() }

spec fn has_true_stage(db: State, card: LessonCard) -> Bool {
  db.lessons.row(card.number) is not none
    and (card.progress.stage is :complete) == is_complete(db, card.number)
    and card.progress.stage.is_open == is_open(db, card.number)
}

fn card_for(db: State, number: Int, now: Moment) -> LessonCard {
  lesson = db.lessons.get(number) else panic("the number is one of the table's keys")
  LessonCard {
    number,
    title: lesson.report.title,
    severity: lesson.report.severity,
    tag_names: equipment.names(db, lesson.tags),
    progress: progress.work_out(db, lesson, db.responses_to(number), plant_time.date_at(now)),
  }
}

fn matches(db: State, card: LessonCard, words: [SearchWord]) -> Bool {
  if words.is_empty() { return true }
  report = lessons.find(db, card.number).report
  (names, tags) = (lesson_names(card.number, card.title), Names(card.tag_names))
  (story, advice) = (Prose(report.story), Prose(report.advice))
  words.all(word => names.has(word) or tags.has(word) or story.has(word) or advice.has(word))
}

fn totals_of(cards: [LessonCard]) -> Totals {
  open = cards.filter(card => card.progress.stage.is_open)
  statuses = open.flat_map(card => card.progress.statuses)
  Totals {
    open: open.size,
    overdue: open.count(card => card.progress.stage is :overdue),
    waiting_dismissals: statuses.count(status => status.standing.needs_endorsement()),
    complete: cards.count(card => card.progress.stage is :complete),
  }
}

// What one unit has left to settle, among the open lessons.
pub data Backlog { key name: Text, unsettled: Int = 0, overdue: Int = 0 }

// Returns the units that are behind, with the worst first.
export query backlogs(user: User, db: State, now: Now) -> List<Backlog> {
  claim if succeeds { access.belongs(db, user) }

  _ = access.viewer(db, user)
  var by_unit = Map<Text, Backlog>()
  for card in all_cards(db, now).filter(it => it.progress.stage.is_open) {
    for status in card.progress.statuses.filter(it => not it.standing.is_settled) {
      edit backlog = by_unit.get_or_insert(status.unit_id, Backlog { name: status.name })
      backlog.unsettled += 1
      if status.is_overdue { backlog.overdue += 1 }
    }
  }

  by_unit.values().sorted_by(it => (-it.overdue, -it.unsettled, it.name[..]))
}
