// One lesson, and what the units have said about it.
import ../../share/numbering { lesson_code }
import ../../src/lessons
import ../../src/progress { Progress }
import ../../src/unit_replies
import ./bulletin { BulletinCard }
import ./labels { StageBadge, StandingBadge, deadline_text, due_text, settled_text }
import ./layout { Shell }
import ./reply_card { ReplyCard }

view LessonScreen(number: Int) at "/lessons/{number}" in Shell {
  live lesson = await Server.lessons.bulletin(number)
  live so_far = await Server.progress.of_lesson(number)
  live replies = await Server.unit_replies.to_lesson(number)
  live own = @replies.first_where(it => it.is_own)

  <title>"{lesson_code(number)} {@lesson.details.title}"</title>
  <main class="flow">
    <div class="with-aside">
      <div class="stack">
        <BulletinCard bulletin={@lesson}/>
        <h2 class="section-title">"Replies"</h2>
        for reply in @replies { <ReplyCard lesson={@lesson} reply={reply} own={@own}/> }
      </div>
      <aside class="sticky"><ProgressCard so_far={@so_far}/></aside>
    </div>
  </main>
}

view ProgressCard(so_far: Progress) {
  <div class="card stack progress">
    <div>
      <div class="row">
        <h2 class="grow">{settled_text(so_far)}</h2><StageBadge stage={so_far.stage}/>
      </div>
      if so_far.stage.is_open { <p class="byline">{due_text(so_far)}</p> }
    </div>
    <div class="bar" aria-hidden="true">
      for status in so_far.statuses.sorted_by(it => -Int(it.standing)) {
        <span class="standing-{status.standing.name}"></span>
      }
    </div>
    <ul class="plain-list">
      for status in so_far.statuses {
        <li>
          <div class="grow">
            <bdi>{status.name}</bdi>
            if so_far.stage.is_open and not status.standing.is_settled {
              <p class="byline deadline" class.danger={status.is_overdue}>
                {deadline_text(status.deadline, status.days_left, status.is_overdue)}
              </p>
            }
          </div>
          <StandingBadge standing={status.standing}/>
        </li>
      }
    </ul>
  </div>
}
