// One lesson, and what the units have said about it.
import ../../src/lessons
import ./bulletin { BulletinCard }
import ./labels { lesson_code }
import ./layout { Shell }

view LessonScreen(number: Int) at "/lessons/{number}" in Shell {
  live lesson = await Server.lessons.bulletin(number)

  <title>"{lesson_code(number)} {@lesson.details.title}"</title>
  <main class="flow">
    <BulletinCard bulletin={@lesson}/>
  </main>
}
