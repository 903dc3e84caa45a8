// Where a supervisor writes their unit's reply, or rewords it.
import calls { Edit, Seen }
import drafts
import editing { Draft }
import form_state
import icons { Icon }
import ../../src/lessons { LessonDetails }
import ../../src/replies
import ../../src/responses { Answer, Plan }
import ../../src/unit_replies { UnitReply }
import ./deciding { SendButton, deciding_on, was_sent_from_here }
import ./layout { Field, TextArea }
import ./wordings { plan_heading, stance_heading }

// If the lesson or the unit's wording changes, their next reply is stopped once, even if the form
// wasn't open yet.
pub view ReplyButton(number: Int, lesson: LessonDetails, reply: UnitReply) {
  live position = reply.wordings.last()?.position
  var is_writing = false

  // Once they've begun to type, the form itself stops them for a colleague's wording.
  live decision = deciding_on(
    (lesson, @position),
    (was, now) => was.0 != now.0
      or not (was_sent_from_here(number, reply) or form_state.is_dirty(form_id)),
  )

  fn save(change: Edit<Answer?>) {
    await @decision.press(_ => {
      deciding.note_sending(number, reply, form_state.typed(change))

      // allow(unchecked-edit): the decision follows the lesson.
      _ = await Server.replies.save(number, reply.unit_id, Seen.of(lesson), change)
    })
  }

  if @is_writing and reply.may_write {
    <ReplyForm
      reply={reply}
      on.save={await save(value)}
      on.close={@is_writing = false}
      on.give_up={@decision.mark_unread()}
    />
  } else if reply.may_write {
    <div class="row tools">
      <button class.primary={reply.wordings.is_empty()} on.click={@is_writing = true}>
        <Icon name={icons.pencil}/>
        if reply.wordings.is_empty() { "Write your unit's reply" } else { "Reword" }
      </button>
    </div>
  }
}

// A person replies for only one unit, so a page has at most one of these forms.
const form_id = "reply"

// `on.give_up` hears of a Cancel after the wording has changed, which the form can't then warn of.
view ReplyForm(reply: UnitReply, on.save: Edit<Answer?>, on.close, on.give_up) {
  var wordings_at_first = reply.wordings.size
  live saved: Answer? = reply.wordings.last()?.answer
  var draft = Draft.of(@saved)
  live stance = @draft.stance.value()
  live is_plan = @draft.stance.planned.is_on()  // A plan has no `stance` until it's filled in.

  <form
    id={form_id}
    edits={edit @draft}
    key={reply.unit_id}
    on.submit={
      await on.save(form)
      on.close()
    }
  >
    <fieldset class="choices">
      <legend>"Could it happen here?"</legend>
      <label>
        <input type="radio" value="changed" checked={edit @draft.stance}/>
        "Yes, so we changed something"
      </label>
      <label>
        <input type="radio" value="planned" checked={edit @draft.stance}/>
        "Yes, and we plan a change"
      </label>
      <label>
        <input type="radio" value="dismissed" checked={edit @draft.stance}/>
        "No, it can't happen here"
      </label>
    </fieldset>
    <TextArea
      label={
        if @is_plan {
          plan_heading
        } else if @stance is some(chosen) {
          stance_heading(chosen)
        } else {
          "Your reply"
        }
      }
      value={edit @draft.text}
      required
    />
    if @is_plan { <PlanFields plan={edit @draft.stance.planned}/> }
    if @stance == :dismissed and reply.standing is :endorsed {
      <p class="alert warning">
        "The endorsement is for these exact words. Any change needs a new one."
      </p>
    } else if @stance == :dismissed and not reply.tagged_equipment.is_empty() {
      <p class="alert warning">
        "Your unit has this equipment, so a supervisor of another unit has to agree."
      </p>
    } else if @stance == :changed {
      <p class="alert">"A safety officer has to accept this, and again after any rewording."</p>
    } else if @is_plan {
      <p class="alert">
        "The target becomes your unit's deadline once a safety officer accepts the plan. When the work is done, reword this as a change."
      </p>
    }
    <drafts.Autosave name="reply {reply.unit_id}"/>
    <footer>
      <SendButton class="primary">"Send reply"</SendButton>
      <button
        type="button"
        on.click={
          if reply.wordings.size != @wordings_at_first { on.give_up() }
          form.reset()
          on.close()
        }
      >
        "Cancel"
      </button>
    </footer>
  </form>
}

view PlanFields(edit plan: Draft<Plan>) {
  <TextArea label="What keeps people safe meanwhile" value={edit @plan.meanwhile} required/>
  <div class="pair" on.keydown.enter={deciding.drop_second_enter(event)}>
    <Field label="Who's responsible" value={edit @plan.responsible} dir="auto" required/>
    <Field label="Target date" type="date" value={edit @plan.target} required/>
  </div>
}
