// One unit's reply to a lesson.
import locale
import ../../src/lessons { Bulletin }
import ../../src/unit_replies { ShownUnitEdit, UnitReply }
import ./adoption_panel { AdoptButton }
import ./check_panel { CheckButtons }
import ./crew_panel { CrewPanel, ReadBy }
import ./labels { StandingBadge, When, equipment_text }
import ./reply_form { ReplyButton }
import ./review_panel { PossibleEndorsers, ReviewButtons }
import ./wordings { CurrentWording, History }

// `own` is the reply of the reader's unit, if they have one.
pub view ReplyCard(lesson: Bulletin, reply: UnitReply, own: UnitReply?) {
  <article
    id="unit-{reply.unit_id}"
    class="card stack reply"
    class.own={reply.is_own}
    aria-label={reply.name}
    tabindex="-1"
  >
    <div class="row">
      <span class="unit-code">{reply.code}</span>
      <div class="grow">
        <h3>
          <bdi>{reply.name}</bdi> if reply.is_own { <span class="muted">" · your unit"</span> }
        </h3>
        <p class="byline equipped">{equipment_text(reply.tagged_equipment)}</p>
      </div>
      if reply.is_retired {
        <span class="pill">"Retired unit"</span>
      } else {
        <StandingBadge standing={reply.standing}/>
      }
    </div>
    if reply.wordings.last() is some(current) {
      <CurrentWording wording={current}/>
      for i, made in reply.unit_edits key i { <UnitEditLine made={made}/> }
      if reply.possible_endorsers is some(names) { <PossibleEndorsers names={names}/> }
      <ReviewButtons number={lesson.number} reply={reply} current={current}/>
      <CheckButtons number={lesson.number} reply={reply} current={current}/>
      if reply.readers is some(readers) {
        <ReadBy number={lesson.number} readers={readers} position={current.position}/>
      }
    }
    if own is some(ours) and not reply.is_own {
      <AdoptButton number={lesson.number} lesson={lesson.details} reply={reply} own={ours}/>
    }
    <ReplyButton number={lesson.number} lesson={lesson.details} reply={reply}/>
    <History wordings={reply.wordings}/>
    if reply.wordings.last() is some(current)
        and (reply.may_comment or not reply.comments.is_empty()) {
      <CrewPanel number={lesson.number} reply={reply} position={current.position}/>
    }
  </article>
}

view UnitEditLine(made: ShownUnitEdit) {
  <p class="unit-edit">
    <bdi>{made.signature.officer}</bdi>
    if made.taken_off.is_empty() {
      " retired the unit, "
    } else {
      " took " <bdi>{locale.list(made.taken_off)}</bdi> " off the unit"
      if made.is_retirement { " and retired it, " } else { ", " }
    }
    <When moment={made.signature.signed_at}/>
  </p>
}
