// One lesson on the board, with a lamp for each unit, as on a control room's panel.
import ../../share/numbering { lesson_code }
import ../../share/standing { Standing }
import ../../src/board { LessonCard }
import ../../src/progress { UnitStatus }
import ./equipment_picker { Tags }
import ./labels { SeverityBadge, StageBadge, StandingBadge, StandingIcon, due_text, settled_text }

pub view LessonRow(card: LessonCard) {
  live stage = card.progress.stage

  <article class="card stack lesson-row">
    <div class="row">
      <h2 class="grow" dir="auto"><a href="/lessons/{card.number}">{card.title}</a></h2>
      if @stage.is_open {
        <span class="pill stage-{@stage.name}">{due_text(card.progress)}</span>
      } else {
        <StageBadge stage={@stage}/>
      }
    </div>
    <div class="row">
      <span class="lesson-code">{lesson_code(card.number)}</span>
      <SeverityBadge severity={card.severity}/>
      <Tags names={card.tag_names}/>
    </div>
    if @stage is not :withdrawn {
      <div class="row">
        <div class="lamps">
          for status in card.progress.statuses { <Lamp status={status}/> }
        </div>
        <span class="byline end">{settled_text(card.progress)}</span>
      </div>
    }
  </article>
}

view Lamp(status: UnitStatus) {
  live meaning = "{status.name}: {status.standing.label}"

  <span
    class="lamp standing-{status.standing.name}"
    role="img"
    aria-label={@meaning}
    data-tip={@meaning}
  >
    <StandingIcon standing={status.standing}/>
    {status.code}
  </span>
}

pub view LampKey() {
  <div class="row lamp-key">
    for standing in Standing.all { <StandingBadge standing={standing}/> }
  </div>
}
