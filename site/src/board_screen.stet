// The first screen.
import ./layout { Shell }

view BoardScreen() at "/" in Shell {
  <main class="flow">
    <h1>"Lessons"</h1>
    <p class="empty">"No lessons have been posted yet."</p>
  </main>
}
