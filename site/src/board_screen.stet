// The first screen.
import ../../src/account
import ./layout { Shell }

view BoardScreen() at "/" in Shell {
  live me = await Server.account.me()

  <main class="flow">
    <header>
      <h1>"Lessons"</h1>
      if @me.role is :officer {
        <a class="button primary" href="/new-lesson">"Post a lesson"</a>
      }
    </header>
    <p class="empty">"No lessons have been posted yet."</p>
  </main>
}
