// Where a supervisor writes their unit's reply, or rewords it.
import calls { Edit, Seen }
import drafts
import editing { Draft }
import form_state
import icons { Icon }
import ../../src/lessons { LessonDetails }
import ../../src/replies
import ../../src/responses { Answer, Plan }
import ../../src/unit_replies { UnitReply }
import ./deciding { deciding_on }
import ./double_presses { SendButton, drop_second_enter }
import ./last_sent { note_sending, was_sent_from_here }
import ./layout { Field, TextArea }
import ./wordings { plan_heading, stance_heading }

pub view ReplyButton(number: Int, lesson: LessonDetails, reply: UnitReply) {
  live writing = writing_reply(number, lesson, reply)

  if @writing.is_open {
    <ReplyForm
      reply={reply}
      on.save={await @writing.save(value)}
      on.saved={@writing.close()}
      on.cancel={@writing.give_up()}
    />
  } else if reply.may_write {
    <div class="row tools">
      <button class.primary={reply.wordings.is_empty()} on.click={@writing.open()}>
        <Icon name={icons.pencil}/>
        if reply.wordings.is_empty() { "Write your unit's reply" } else { "Reword" }
      </button>
    </div>
  }
}

// A person replies for only one unit, so a page has at most one of these forms.
const form_id = "reply"

// What a reply is about. `position` is that of the unit's current wording, if it has one.
data Shown { lesson: LessonDetails, position: Size? }

// Opens and closes the form, and stops the next reply once if the lesson or the unit's wording has
// changed, even before the form was open.
//
// Once they've begun to type, Stet's form itself stops them for a colleague's wording, so a stop
// here would be a second one. But the form forgets that if they cancel, and `give_up` takes it on.
helper writing_reply(number: Int, lesson: LessonDetails, reply: UnitReply) {
  var is_wanted = false
  pub live is_open = @is_wanted and reply.may_write
  var wordings_at_opening = reply.wordings.size

  live shown = Shown { lesson, position: reply.wordings.last()?.position }

  live decision = deciding_on(@shown, (was, now) => {
    is_wording_news = not was_sent_from_here(number, reply) and not form_state.is_dirty(form_id)
    was.lesson != now.lesson or (was.position != now.position and is_wording_news)
  })

  task notice_opening {
    restart on @is_open

    @wordings_at_opening = reply.wordings.size
  }

  pub fn open() { @is_wanted = true }

  pub fn close() { @is_wanted = false }

  pub fn give_up() {
    if reply.wordings.size != @wordings_at_opening { @decision.mark_unread() }
    close()
  }

  pub fn save(change: Edit<Answer?>) {
    await @decision.press(_ => {
      note_sending(number, reply, form_state.typed(change))

      // allow(unchecked-edit): the decision follows the lesson.
      _ = await Server.replies.save(number, reply.unit_id, Seen.of(lesson), change)
    })
  }
}

view ReplyForm(reply: UnitReply, on.save: Edit<Answer?>, on.saved, on.cancel) {
  live saved: Answer? = reply.wordings.last()?.answer
  var draft = Draft.of(@saved)
  live stance = @draft.stance.value()
  live is_plan = @draft.stance.planned.is_on()  // A plan has no `stance` until it's filled in.

  <form
    id={form_id}
    edits={edit @draft}
    key={reply.unit_id}
    on.submit={
      await on.save(form)
      on.saved()
    }
  >
    <fieldset class="choices">
      <legend>"Could it happen here?"</legend>
      <label>
        <input type="radio" value="changed" checked={edit @draft.stance}/>
        "Yes, so we changed something"
      </label>
      <label>
        <input type="radio" value="planned" checked={edit @draft.stance}/>
        "Yes, and we plan a change"
      </label>
      <label>
        <input type="radio" value="dismissed" checked={edit @draft.stance}/>
        "No, it can't happen here"
      </label>
    </fieldset>
    <TextArea
      label={
        if @is_plan {
          plan_heading
        } else if @stance is some(chosen) {
          stance_heading(chosen)
        } else {
          "Your reply"
        }
      }
      value={edit @draft.text}
      required
    />
    if @is_plan { <PlanFields plan={edit @draft.stance.planned}/> }
    if @stance == :dismissed and reply.standing is :endorsed {
      <p class="alert warning">
        "The endorsement is for these exact words. Any change needs a new one."
      </p>
    } else if @stance == :dismissed and not reply.tagged_equipment.is_empty() {
      <p class="alert warning">
        "Your unit has this equipment, so a supervisor of another unit has to agree."
      </p>
    } else if @stance == :changed {
      <p class="alert">"A safety officer has to accept this, and again after any rewording."</p>
    } else if @is_plan {
      <p class="alert">
        "The target becomes your unit's deadline once a safety officer accepts the plan. When the work is done, reword this as a change."
      </p>
    }
    <drafts.Autosave name="reply {reply.unit_id}"/>
    <footer>
      <SendButton class="primary">"Send reply"</SendButton>
      <button
        type="button"
        on.click={
          form.reset()
          on.cancel()
        }
      >
        "Cancel"
      </button>
    </footer>
  </form>
}

view PlanFields(edit plan: Draft<Plan>) {
  <TextArea label="What keeps people safe meanwhile" value={edit @plan.meanwhile} required/>
  <div class="pair" on.keydown.enter={drop_second_enter(event)}>
    <Field label="Who's responsible" value={edit @plan.responsible} dir="auto" required/>
    <Field label="Target date" type="date" value={edit @plan.target} required/>
  </div>
}
