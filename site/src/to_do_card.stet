// What's waiting for the person who's signed in.
import icons { Icon }
import ../../share/numbering { lesson_code }
import ../../src/to_do { Task, ToDo }

pub view ToDoCard(waiting: ToDo) {
  <div class="card stack to-do">
    <h2>"Waiting for you"</h2>
    if waiting.count == 0 {
      <p class="success row"><Icon name={icons.circle_check}/>"You're up to date."</p>
    } else {
      <ul class="links">
        for item in waiting.tasks key (item.number, item.unit_id) {
          <li>
            <a href={link_to(item)}>
              <strong>{instruction(item)}</strong>
              if item.is_overdue { <span class="pill stage-overdue">"Overdue"</span> }
              <small>"{lesson_code(item.number)} " <bdi>{item.title}</bdi></small>
            </a>
          </li>
        }
      </ul>
    }
    if waiting.count > waiting.tasks.size {
      <p class="byline">"And {waiting.count - waiting.tasks.size} more after these."</p>
    }
  </div>
}

fn instruction(item: Task) -> Text {
  match item.errand {
    :reply => "Reply for your unit"
    :answer_challenge => "Your dismissal was challenged"
    :reword => "Your reply was sent back"
    :finish_plan => "Finish your unit's plan"
    :check_reply => "Check {item.unit_name}'s reply"
    :review => "Review {item.unit_name}'s dismissal"
    :read_reply => "Read your unit's reply"
  }
}

// Someone who hasn't met the lesson yet starts at its top.
fn link_to(item: Task) -> Href {
  match item.errand {
    :reply | :read_reply => "/lessons/{item.number}"
    else => "/lessons/{item.number}#unit-{item.unit_id}"
  }
}
