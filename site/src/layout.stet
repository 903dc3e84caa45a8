// The frames that go around the screens.
import avatar { Avatar }
import drafts
import icons { Icon }
import router
import widgets/dialog
import widgets/toasts
import widgets/tooltips
import ../../src/account
import ./double_presses { SendButton }
import ./sign_in { SignInAgain }

// Goes around every screen, including those for visitors.
pub view Layout(children: view()) {
  <title>"Could It Happen Here"</title>
  if Server.session_ended { <SignInAgain/> }

  // An invisible screen keeps its typing and its scroll position.
  <div class.signed-out={Server.session_ended}>children()</div>
  <dialog.ConfirmDialog/>
  <toasts.ToastList/>
  <tooltips.Tooltips/>

  // The last title wins, and the screen's may be private.
  if Server.session_ended { <title>"Sign in again"</title> }
}

// Goes around the screens that need an account.
pub view Shell(children: view()) in Layout {
  live me = await Server.account.me()

  // This shows what other people do, as they do it.
  task live { await Server.follow_changes() }

  <div class="shell">
    <header>
      <a class="brand" href="/"><Icon name={icons.triangle_alert}/>"Could It Happen Here"</a>
      <nav>
        <NavLink href="/" section="lessons"><Icon name={icons.clipboard_list}/>"Lessons"</NavLink>
        <NavLink href="/actions" section="actions">
          <Icon name={icons.calendar_clock}/>"Actions"
        </NavLink>
        <NavLink href="/units" section="units"><Icon name={icons.factory}/>"Units"</NavLink>
        if @me.role is :officer {
          <NavLink href="/equipment" section="equipment">
            <Icon name={icons.wrench}/>"Equipment"
          </NavLink>
          <NavLink href="/people" section="people"><Icon name={icons.users}/>"People"</NavLink>
        }
      </nav>
      <div class="row">
        <a class="me" href="/account" aria-label="Your account">
          <Avatar name={@me.name}/>
          <span class="wide-only">
            {@me.name}
            <small class="muted">
              {@me.role.label} if @me.unit_name is some(unit) { ", {unit}" }
            </small>
          </span>
        </a>
        <button
          class="ghost icon"
          aria-label="Sign out"
          data-tip="Sign out"
          on.click={Server.sign_out("/")}
        >
          <Icon name={icons.log_out}/>
        </button>
      </div>
    </header>
    children()
  </div>
  <drafts.UnsavedDrafts/>
}

view NavLink(section: Str, children: view(), ...a) {
  live is_current = (router.segments().first() else "lessons") == section

  <a aria-current={if @is_current { "page" }} ...>
    children()
  </a>
}

// Goes around the screens for signing in.
pub view Entrance(children: view()) {
  <div class="entrance">
    <aside>
      <Icon name={icons.triangle_alert}/>
      <p class="question">"Could it happen here?"</p>
      <p>"Every near miss is put to every unit. Say what you changed, or why it can't happen."</p>
    </aside>
    <main class="stack">children()</main>
  </div>
}

// An input and its label. If what's typed is refused, Stet puts the reason after the label, inside
// the div.
pub view Field(label: Str, ...input) {<div><label>{label} <input .../></label></div>}

pub view FormButtons(save: Str, on.cancel) {
  <footer>
    <SendButton class="primary">{save}</SendButton>
    <button type="button" on.click={on.cancel()}>"Cancel"</button>
  </footer>
}

// Takes the place of a dialog's FormButtons once its form can't be sent. Its children say why.
pub view OnlyClose(children: view(), on.close) {
  <p class="alert" role="status">children()</p>
  <footer><button type="button" on.click={on.close()}>"Close"</button></footer>
}

// People write in Arabic as well as in English, so the text sets its own direction.
pub view TextArea(label: Str, ...textarea) {
  <div><label>{label} <textarea dir="auto" ...></textarea></label></div>
}
