// The cards beside the board that show what the crews are saying, and which units are behind.
import widgets/relative_time { RelativeTime }
import ../../share/numbering { lesson_code }
import ../../src/board
import ../../src/comments { LatestComment }

pub view LatestComments(latest: [LatestComment]) {
  <div class="card stack latest">
    <h2>"Latest crew comments"</h2>
    if latest.is_empty() {
      <p class="muted">"Nobody has commented yet."</p>
    } else {
      <ul class="links">
        for item in latest key item.comment.id {
          <li>
            <a href="/lessons/{item.number}">
              <span class="excerpt" dir="auto">{item.comment.text}</span>
              <small>
                <bdi>{item.comment.author}</bdi>
                ", {item.unit_name}, on {lesson_code(item.number)}, "
                <RelativeTime at={item.comment.written_at} is_past={true}/>
              </small>
            </a>
          </li>
        }
      </ul>
    }
  </div>
}

pub view UnitsBehind() {
  live backlogs = Server.board.backlogs()

  <div class="card stack behind">
    <h2>"Units to chase"</h2>
    if @backlogs?.size == 0 { <p class="muted">"Every unit is up to date."</p> }
    <ul class="plain-list">
      for backlog in @backlogs else [] {
        <li>
          <bdi class="grow">{backlog.name}</bdi>
          if backlog.overdue > 0 {
            <span class="pill stage-overdue">"{backlog.overdue} overdue"</span>
          }
          <span class="muted">"{backlog.unsettled} to settle"</span>
        </li>
      }
    </ul>
  </div>
}
