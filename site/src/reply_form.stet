// Where a supervisor writes their unit's reply, or rewords it.
import calls { Seen }
import drafts
import editing { Draft }
import ../../src/lessons { LessonDetails }
import ../../src/replies
import ../../src/responses { Answer, Plan }
import ../../src/unit_replies { UnitReply }
import ./layout { Field, TextArea }
import ./wordings { plan_heading, stance_heading }

pub view ReplyForm(number: Int, seen_lesson: Seen<LessonDetails>, reply: UnitReply, on.close) {
  live saved: Answer? = reply.wordings.last()?.answer
  var draft = Draft.of(@saved)
  live stance = @draft.stance.value()
  live is_plan = @draft.stance.planned.is_on()  // A plan has no `stance` until it's filled in.

  <form
    edits={edit @draft}
    key={reply.unit_id}
    on.submit={
      await Server.replies.save(number, reply.unit_id, seen_lesson, form)
      on.close()
    }
  >
    <fieldset class="choices">
      <legend>"Could it happen here?"</legend>
      <label>
        <input type="radio" value="changed" checked={edit @draft.stance}/>
        "Yes, so we changed something"
      </label>
      <label>
        <input type="radio" value="planned" checked={edit @draft.stance}/>
        "Yes, and we plan a change"
      </label>
      <label>
        <input type="radio" value="dismissed" checked={edit @draft.stance}/>
        "No, it can't happen here"
      </label>
    </fieldset>
    <TextArea
      label={
        if @is_plan {
          plan_heading
        } else if @stance is some(chosen) {
          stance_heading(chosen)
        } else {
          "Your reply"
        }
      }
      value={edit @draft.text}
      required
    />
    if @is_plan { <PlanFields plan={edit @draft.stance.planned}/> }
    if @stance == :dismissed and reply.standing is :endorsed {
      <p class="alert warning">
        "The endorsement is for these exact words. Any change needs a new one."
      </p>
    } else if @stance == :dismissed and not reply.tagged_equipment.is_empty() {
      <p class="alert warning">
        "Your unit has this equipment, so a supervisor of another unit has to agree."
      </p>
    } else if @stance == :changed {
      <p class="alert">"A safety officer has to accept this, and again after any rewording."</p>
    } else if @is_plan {
      <p class="alert">
        "The target becomes your unit's deadline once a safety officer accepts the plan. When the work is done, reword this as a change."
      </p>
    }
    <drafts.Autosave name="reply {reply.unit_id}"/>
    <footer>
      <button class="primary">"Send reply"</button>
      <button
        type="button"
        on.click={
          form.reset()
          on.close()
        }
      >
        "Cancel"
      </button>
    </footer>
  </form>
}

view PlanFields(edit plan: Draft<Plan>) {
  <TextArea label="What keeps people safe meanwhile" value={edit @plan.meanwhile} required/>
  <div class="pair">
    <Field label="Who's responsible" value={edit @plan.responsible} dir="auto" required/>
    <Field label="Target date" type="date" value={edit @plan.target} required/>
  </div>
}
