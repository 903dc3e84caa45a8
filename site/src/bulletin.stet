// A lesson as it's pinned to the board.
import icons { Icon }
import locale
import widgets/dialog { Dialog }
import ../../share/numbering { lesson_code }
import ../../src/account { ShownSignature }
import ../../src/lessons { Bulletin }
import ../../src/records { Remark }
import ./deciding { any_change, deciding_on }
import ./equipment_picker { Tags }
import ./labels { SeverityBadge, When }
import ./layout { FormButtons, TextArea }

pub view BulletinCard(bulletin: Bulletin) {
  live details = bulletin.details

  <article class="card stack bulletin">
    <div class="row">
      <span class="lesson-code">{lesson_code(bulletin.number)}</span>
      <SeverityBadge severity={@details.severity}/>
      <div class="row end tools">
        <button class="ghost small wide-only" on.click={Window.print()}>
          <Icon name={icons.printer}/>"Print"
        </button>
        if bulletin.may_edit {
          <a class="button ghost small" href="/lessons/{bulletin.number}/edit">
            <Icon name={icons.pencil}/>"Edit"
          </a>
          <Withdraw bulletin={bulletin}/>
        }
      </div>
    </div>
    <h1 dir="auto">{@details.title}</h1>
    if bulletin.withdrawal is some(reason) {
      <p class="alert warning">"This lesson has been withdrawn: {reason}"</p>
    }
    <div>
      <h2 class="eyebrow">"What happened on {locale.date(@details.happened_on)}"</h2>
      <p class="words" dir="auto">{@details.story}</p>
    </div>
    <div class="advice">
      <h2 class="eyebrow">"What every unit should check"</h2>
      <p class="words" dir="auto">{@details.advice}</p>
    </div>
    <div>
      <h2 class="eyebrow">"Equipment involved"</h2>
      <Tags names={bulletin.tag_names}/>
    </div>
    <div>
      <p class="byline">"Posted by {bulletin.author}, " <When moment={bulletin.posted_at}/></p>
      for i, signature in bulletin.corrections key i {
        <Signed deed="Corrected" signature={signature}/>
      }
      if bulletin.withdrawn_by is some(signature) {
        <Signed deed="Withdrawn" signature={signature}/>
      }
    </div>
  </article>
}

view Signed(deed: Str, signature: ShownSignature) {
  <p class="byline signed">
    "{deed} by " <bdi>{signature.officer}</bdi> ", " <When moment={signature.signed_at}/>
  </p>
}

view Withdraw(bulletin: Bulletin) {
  live decision = deciding_on(bulletin.details, any_change)
  var is_asking = false

  fn send(reason: Remark) {
    await @decision.press(seen => await Server.lessons.withdraw(bulletin.number, seen, reason))
  }

  <button class="ghost small" on.click={@is_asking = true}>
    <Icon name={icons.archive}/>"Withdraw"
  </button>
  if @is_asking {
    <Dialog aria-label="Withdraw this lesson?" on.close={@is_asking = false}>
      <form on.submit={await send(form)}>
        <h2>"Withdraw this lesson?"</h2>
        <p class="muted">"It stays on record, but takes no more replies. This can't be undone."</p>
        <TextArea label="Reason" name="reason" required/>
        <FormButtons save="Withdraw lesson" on.cancel={@is_asking = false}/>
      </form>
    </Dialog>
  }
}
