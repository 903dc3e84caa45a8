// Where a supervisor adopts another unit's reply as their own unit's.
import calls { Seen }
import icons { Icon }
import widgets/dialog { Dialog }
import ../../src/adoptions { OwnReply }
import ../../src/lessons { LessonDetails }
import ../../src/unit_replies { ShownWording, UnitReply }
import ./deciding { deciding_on }
import ./labels { Barred, StandingBadge }
import ./last_sent { note_sending, was_sent_from_here }
import ./layout { FormButtons, OnlyClose }
import ./wordings { Words }

// What an adoption is about. `theirs` is the position of the other unit's wording, if it has one.
data Shown { lesson: LessonDetails, ours: OwnReply, theirs: Size? }

// If the lesson or either unit's wording changes while the supervisor is reading, their first press
// is stopped. This is drawn even before the other unit replies, to notice a change from then too.
pub view AdoptButton(number: Int, lesson: LessonDetails, reply: UnitReply, own: UnitReply) {
  live ours = OwnReply { unit_id: own.unit_id, position: own.wordings.last()?.position }
  live theirs = reply.wordings.last()?.position
  live decision = deciding_on(Shown { lesson, ours: @ours, theirs: @theirs }, (was, now) => {
    is_ours_news = was.ours != now.ours and not was_sent_from_here(number, own)

    // The arrival of the other unit's first wording replaces nothing.
    is_theirs_news = was.theirs != now.theirs and was.theirs is not none
    was.lesson != now.lesson or is_ours_news or is_theirs_news
  })

  fn adopt(current: ShownWording) {
    await @decision.press(_ => {
      note_sending(number, own, current.answer)

      // allow(unchecked-edit): the decision follows all three.
      (seen_lesson, seen, seen_own) = (Seen.of(lesson), Seen.of(current.position), Seen.of(@ours))
      await Server.adoptions.add(number, reply.unit_id, seen_lesson, seen, seen_own)
    })
  }

  if reply.wordings.last() is some(current) {
    <Offer reply={reply} current={current} own={own} on.adopt={await adopt(current)}/>
  }
}

view Offer(reply: UnitReply, current: ShownWording, own: UnitReply, on.adopt) {
  var is_asking = false

  <Barred reason={reply.adopting.why_not}/>
  if reply.adopting.may_adopt {
    <div class="row tools">
      <button aria-label="Adopt for our unit: {reply.name}'s reply" on.click={@is_asking = true}>
        <Icon name={icons.copy_plus}/>"Adopt for our unit"
      </button>
    </div>
  }
  if @is_asking {
    <Dialog aria-label="Adopt a reply" on.close={@is_asking = false}>
      <form
        on.submit={
          await on.adopt()
          @is_asking = false
        }
      >
        // With the focus on a button, long words would open scrolled to their end.
        <h2 tabindex="-1" autofocus>"Adopt {reply.name}'s reply for {own.name}?"</h2>
        <blockquote class="adopted"><Words wording={current}/></blockquote>
        if reply.adopting.may_adopt {
          <Effect own={own} adopted={current}/>
          <FormButtons save="Adopt these words" on.cancel={@is_asking = false}/>
        } else {
          <OnlyClose on.close={@is_asking = false}>
            {reply.adopting.why_not else "It can no longer be adopted."}
          </OnlyClose>
        }
      </form>
    </Dialog>
  }
}

// The dialog hides their own unit's reply, so this shows what they would give up.
view Effect(own: UnitReply, adopted: ShownWording) {
  if own.wordings.last()?.answer == adopted.answer {
    <p class="alert">"Your unit's reply already says just this, so nothing will be saved."</p>
    return
  }
  <p class="muted">
    "The words stay credited to their writer, and your name goes beside them. No endorsement or acceptance comes with them."
  </p>
  if own.wordings.last() is some(replaced) {
    <div class="row">
      <h3 class="grow">"They replace this"</h3>
      <StandingBadge standing={own.standing}/>
    </div>
    <div class="replaced"><Words wording={replaced}/></div>
  }
}
