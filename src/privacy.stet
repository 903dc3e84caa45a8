// Proves that what the whole plant is sent gives away nothing private, even by a count, an order, a
// search or a refusal. Each proof asks, changes the secret, and asks again. Nothing calls this
// code.
import server/backend { Now, User }
import server/members { Members }
import server/private_rows { Private }
import ../share/plant_time
import ../share/standing { Shelf }
import ./actions { ListedPlan }
import ./board { Backlog, BoardPage }
import ./lessons { Bulletin }
import ./progress { Progress }
import ./records { Comment, Lesson, Remark, UserName }
import ./responses { Explanation, Note, Plan, Responses }
import ./state { CommentKey, State }
import ./to_do { ToDo }
import ./units { ListedUnit }

// The queries about the plant that everyone in it may call, but for the two that show comments. Add
// a case for each new one.
pub type Query =
  | board_page(shelf: Shelf, search: Text, page: Int)
  | backlogs
  | plans
  | bulletin(number: Int)
  | lesson_progress(number: Int)
  | tasks
  | unit_list

type Reply =
  | board_page(BoardPage)
  | backlogs(List<Backlog>)
  | plans(List<ListedPlan>)
  | bulletin(Bulletin)
  | lesson_progress(Progress)
  | tasks(ToDo)
  | unit_list(List<ListedUnit>)

fn reply_to(user: User, db: State, accounts: Members, now: Now, query: Query) -> Reply {
  match query {
    :board_page(shelf, search, page) => :board_page(board.list(user, db, now, shelf, search, page))
    :backlogs => :backlogs(board.backlogs(user, db, now))
    :plans => :plans(actions.list(user, db, now))
    :bulletin(number) => :bulletin(lessons.bulletin(user, db, number))
    :lesson_progress(number) => :lesson_progress(progress.of_lesson(user, db, now, number))
    :tasks => :tasks(to_do.mine(user, db, now))
    :unit_list => :unit_list(units.shown_to(user, db, accounts))
  }
}

type Outcome<E> = replied(Reply) | refused(E)

fn outcome<E>(ask: fn() -> Reply fails E) -> Outcome<E> {
  :replied(ask() catch refusal { return :refused(refusal) })
}

pub fn comment_leaves_no_trace(
  user: User,
  edit db: State,
  accounts: Members,
  now: Now,
  query: Query,
  key: CommentKey,
  comment: Private<Comment>,
) -> ProofOnly<Bool> fails nothing {
  claim result

  before = outcome(() => reply_to(user, db, accounts, now, query))
  db.comments.put(key, comment)
  after = outcome(() => reply_to(user, db, accounts, now, query))
  proof_only(identical(before, after))
}

// Other words for a wording, a plan, a review or a check. A stance, a verdict, a finding and a
// target all stay, since they show in a unit's standing or its deadline.
pub type Words =
  | wording(position: Size, text: Explanation)
  | plan(position: Size, meanwhile: Remark, responsible: UserName)
  | review(index: Size, note: Note)
  | check_note(index: Size, note: Note)

pub fn words_leave_no_trace_on_board(
  user: User,
  edit db: State,
  now: Now,
  shelf: Shelf,
  search: Text,
  page: Int,
  number: Int,
  words: Words,
) -> ProofOnly<Bool> fails nothing {
  claim result

  before = outcome(() => :board_page(board.list(user, db, now, shelf, search, page)))
  db.responses.put(number, with_words(db.responses_to(number), words))
  proof cards_follow_standings(db, old db, now)
  after = outcome(() => :board_page(board.list(user, db, now, shelf, search, page)))
  proof_only(identical(before, after))
}

fn with_words(record: Responses, words: Words) -> Responses {
  claim stand_alike(result, record)

  var changed = copy record
  match words {
    :wording(at, text) => if at < changed.wordings.size { changed.wordings[at].answer.text = text }
    :review(at, note) => if at < changed.reviews.size { changed.reviews[at].note = note }
    :check_note(at, note) => if at < changed.checks.size { changed.checks[at].note = note }
    :plan(at, meanwhile, responsible) => if record.wordings.get(at)?.answer.stance
        is some(:planned(plan)) {
      changed.wordings[at].answer.stance = :planned(Plan { ..plan, meanwhile, responsible })
    }
  }

  prove every id: Text { changed.current(id) == record.current(id) }
  changed
}

spec fn stand_alike(first: Responses, second: Responses) -> Bool {
  every id: Text {
    first.agreed_target(id) == second.agreed_target(id)
      and every kinds: List<Text> { first.standing(id, kinds) == second.standing(id, kinds) }
  }
}

proof fn cards_follow_standings(first: State, second: State, now: Moment) {
  require identical(first, State { ..second, responses: first.responses })
  require every number: Int {
    stand_alike(first.responses_to(number), second.responses_to(number))
  }

  claim identical(board.all_cards(first, now), board.all_cards(second, now))

  today = plant_time.date_at(now)
  prove every number: Int {
    if first.lessons.row(number) is some(lesson) {
      identical(
        progress.work_out(first, lesson, first.responses_to(number), today),
        progress.work_out(second, lesson, second.responses_to(number), today),
      )
    }
  }
}
