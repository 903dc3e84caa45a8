// What a unit's crew has made of its reply.
import avatar { Avatar }
import icons { Icon }
import locale
import ../../src/comments { ShownComment }
import ../../src/readings { Readers }
import ../../src/records { Remark }
import ../../src/unit_replies { UnitReply }
import ./deciding { any_change, deciding_on }
import ./double_presses { SendButton }
import ./labels { When }
import ./last_sent { was_sent_from_here }

// `position` is that of the reply's current wording.
pub view CrewPanel(number: Int, reply: UnitReply, position: Size) {
  <div class="stack crew">
    <h4 class="eyebrow">"Crew comments"</h4>
    for comment in reply.comments {
      <CommentRow comment={comment} is_current={comment.position == position}/>
    }
    if reply.may_comment {
      <CommentForm number={number} reply={reply} position={position}/>
    }
  </div>
}

view CommentRow(comment: ShownComment, is_current: Bool) {
  <div class="comment">
    <Avatar name={comment.author}/>
    <div class="grow">
      <p class="byline">
        <strong><bdi>{comment.author}</bdi></strong>
        <When moment={comment.written_at}/>
        if not is_current { <span class="pill">"On an earlier wording"</span> }
      </p>
      <p class="words" dir="auto">{comment.text}</p>
    </div>
  </div>
}

view CommentForm(number: Int, reply: UnitReply, position: Size) {
  live decision = deciding_on(position, (_, _) => not was_sent_from_here(number, reply))

  fn send(text: Remark) {
    await @decision.press(seen => await Server.comments.add(number, reply.unit_id, seen, text))
  }

  <form
    class="row tools comment-form"
    key={reply.unit_id}
    on.submit={
      await send(form)
      form.reset()
    }
  >
    <div class="grow">
      <textarea
        name="text"
        dir="auto"
        aria-label="Comment on {reply.name}'s reply"
        placeholder="Only this unit and the safety officer will see it"
        required
      ></textarea>
    </div>
    <SendButton aria-label="Send comment to {reply.name}">"Send comment"</SendButton>
  </form>
}

pub view ReadBy(number: Int, readers: Readers, position: Size) {
  live decision = deciding_on(position, any_change)
  live crew_size = readers.have_read.size + readers.have_not.size

  if @crew_size > 0 {
    <div class="row">
      if readers.may_mark {
        <form
          class="tools"
          on.submit={await @decision.press(seen => await Server.readings.mark(number, seen))}
        >
          <SendButton class="primary"><Icon name={icons.eye}/>"I've read this"</SendButton>
        </form>
      }
      <p class="byline readers">
        "Read by {readers.have_read.size} of {@crew_size} in the crew."
        if not readers.have_not.is_empty() { " Still to read it: {locale.list(readers.have_not)}." }
      </p>
    </div>
  }
}
