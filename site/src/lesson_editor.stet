// The screens on which an officer writes a lesson and corrects one.
import drafts
import editing { Draft }
import router
import ../../share/numbering { lesson_code }
import ../../share/plant_time
import ../../share/severity { Severity }
import ../../src/lessons { LessonDetails }
import ./equipment_picker { EquipmentPicker }
import ./layout { Field, FormButtons, Shell, TextArea }
import ../../src/equipment

const usual_time_to_reply = 24h * 14

view NewLesson() at "/new-lesson" in Shell {
  live kinds = await Server.equipment.list()
  var opened_at = Clock.now()
  var draft = Draft<LessonDetails>.blank().preset((edit new) => {
    new.happened_on.set(plant_time.date_at(@opened_at))
    new.due.set(plant_time.date_at(@opened_at + usual_time_to_reply))
  })

  <title>"Post a lesson"</title>
  <main class="flow narrow">
    <hgroup><h1>"Post a lesson"</h1><p>"Every unit will have to answer it."</p></hgroup>
    if @kinds.is_empty() {
      <p class="alert warning">
        <a href="/equipment">"List the plant's equipment first, so that you can tag it."</a>
      </p>
    }
    <form
      edits={edit @draft}
      key={1}
      on.submit={
        number = await Server.lessons.post(form)
        form.reset()
        router.push("/lessons/{number}")
      }
    >
      <ReportFields lesson={edit @draft}/>
      <ScopeFields lesson={edit @draft}/>
      <drafts.Autosave name="lesson"/>
      <footer><button class="primary">"Post to every unit"</button></footer>
    </form>
  </main>
}

view EditLesson(number: Int) at "/lessons/{number}/edit" in Shell {
  live bulletin = await Server.lessons.bulletin(number)
  var draft = Draft.of(@bulletin.details)
  live saved = @bulletin.details
  live is_account_edited = @draft.title.value() != @saved.title
    or @draft.story.value() != @saved.story
    or @draft.advice.value() != @saved.advice
    or @draft.happened_on.value() != @saved.happened_on
    or @draft.severity.value() != @saved.severity

  fn undo_account_edits() {
    @draft.title.set(@saved.title)
    @draft.story.set(@saved.story)
    @draft.advice.set(@saved.advice)
    @draft.happened_on.set(@saved.happened_on)
    @draft.severity.set(@saved.severity)
  }

  <title>"Edit {lesson_code(number)}"</title>
  if not @bulletin.may_edit {
    <main class="flow narrow">
      <p class="empty">"Only a safety officer can edit a lesson, and not once it's withdrawn."</p>
    </main>
    return
  }

  <main class="flow narrow">
    <h1>"Edit {lesson_code(number)}"</h1>
    <form
      edits={edit @draft}
      key={number}
      on.submit={
        await Server.lessons.update(number, form)
        router.push("/lessons/{number}")
      }
    >
      if @bulletin.has_replies {
        <p class="alert">"A unit has replied, so you can only add tags or move the due date."</p>
      }

      // If the first reply comes during a correction, its words stay where they can be copied.
      if not @bulletin.has_replies or @is_account_edited { <ReportFields lesson={edit @draft}/> }
      if @bulletin.has_replies and @is_account_edited {
        <div>
          <button type="button" on.click={undo_account_edits()}>
            "Undo my changes to the account"
          </button>
        </div>
      }
      <ScopeFields lesson={edit @draft}/>
      <FormButtons save="Save" on.cancel={router.push("/lessons/{number}")}/>
    </form>
  </main>
}

view ReportFields(edit lesson: Draft<LessonDetails>) {
  <Field label="Title" value={edit @lesson.title} dir="auto" required/>
  <TextArea label="What happened" value={edit @lesson.story} required/>
  <TextArea label="What every unit should check" value={edit @lesson.advice} required/>
  <div class="pair">
    <Field label="Day it happened" type="date" value={edit @lesson.happened_on} required/>
    <label>
      "How bad it could have been"
      <select value={edit @lesson.severity}>
        for level in Severity.all { <option value={level.name}>{level.label}</option> }
      </select>
    </label>
  </div>
}

view ScopeFields(edit lesson: Draft<LessonDetails>) {
  <EquipmentPicker
    label="Equipment involved"
    hint="A unit that has any of these can't dismiss the lesson without an endorsement."
    ids={edit @lesson.tags}
  />
  <div class="pair">
    <Field label="Replies due by" type="date" value={edit @lesson.due} required/>
  </div>
}
