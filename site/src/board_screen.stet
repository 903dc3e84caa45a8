// The first screen, which shows how far the plant has got with each lesson.
import icons { Icon }
import extra/data_table/pagination { Pagination }
import widgets/tabs
import ../../share/standing { Shelf }
import ../../src/account
import ../../src/board { Totals }
import ../../src/comments
import ../../src/to_do
import ./board_cards { LatestComments, UnitsBehind }
import ./layout { Shell }
import ./lesson_row { LampKey, LessonRow }
import ./setup_card { SetupCard }
import ./to_do_card { ToDoCard }

view BoardScreen(
  edit shelf: Shelf = :open,
  edit search: Text = "",
  edit page: Int = 1,
) at "/" in Shell {
  live me = await Server.account.me()
  live found = await Server.board.list(@shelf, @search, @page)
  live waiting = await Server.to_do.mine()
  live latest = await Server.comments.latest()

  <title>"Lessons"</title>
  <main class="flow">
    <header>
      <hgroup><h1>"Lessons"</h1><p>"Each stays open until every unit has settled it."</p></hgroup>
      if @me.role is :officer {
        <a class="button primary" href="/new-lesson"><Icon name={icons.plus}/>"Post a lesson"</a>
      }
    </header>
    if @me.role is :officer { <SetupCard/> }
    <TotalsRow totals={@found.totals}/>
    <div class="with-aside">
      <LessonList found={@found} shelf={edit @shelf} search={edit @search} page={edit @page}/>
      <aside class="stack beside-board">
        <ToDoCard waiting={@waiting}/>
        if @me.role is :officer { <UnitsBehind/> }
        <LatestComments latest={@latest}/>
      </aside>
    </div>
  </main>
}

view LessonList(found: board.BoardPage, edit shelf: Shelf, edit search: Text, edit page: Int) {
  <div class="stack">
    <div class="row board-bar">
      <tabs.Tabs
        id="shelves"
        aria-label="Lessons"
        items={Shelf.all}
        selected={@shelf}
        on.select={(@shelf, @page) = (value, 1)}
      >
        view label(choice) { {choice.label} }
      </tabs.Tabs>
      <input
        type="search"
        aria-label="Search lessons"
        placeholder="Search lessons"
        value={edit @search}
        on.input={@page = 1}
      />
    </div>
    <tabs.Panel id="shelves" class="stack">
      if found.cards.is_empty() {
        <p class="empty">{why_empty(@shelf, @search.is_blank())}</p>
      }
      for card in found.cards { <LessonRow card={card}/> }
      if found.page_count > 1 {
        <Pagination page={found.page} page_count={found.page_count} on.change={@page = value}/>
      }
    </tabs.Panel>
    if not found.cards.is_empty() { <LampKey/> }
  </div>
}

table why_empty(shelf: Shelf, is_search_blank: Bool) -> Str {
  :everything | false => "No lesson matches that search."
  _           | false => "No lesson on this tab matches that search."
  :open       | true  => "No lesson is waiting for an answer."
  :complete   | true  => "No lesson is complete yet."
  :everything | true  => "No lessons have been posted yet."
}

view TotalsRow(totals: Totals) {
  <dl class="stats">
    <div><dt>"Open lessons"</dt><dd>"{totals.open}"</dd></div>
    <div><dt>"Overdue"</dt><dd class.danger={totals.overdue > 0}>"{totals.overdue}"</dd></div>
    <div><dt>"Dismissals to review"</dt><dd>"{totals.waiting_dismissals}"</dd></div>
    <div><dt>"Complete lessons"</dt><dd>"{totals.complete}"</dd></div>
  </dl>
}
