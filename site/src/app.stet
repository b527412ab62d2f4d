import router
import ./desk { Desk }
import ./lessons/course
import ./picture/drawing { Patterns }

live exercise = course.find(router.query("tablet") else "") else course.exercises[0]

view Page() {
  <div class="school dark">
    <header class="masthead">
      <h1>"The Scribe's Taut String"</h1>
    </header>
    <main><Desk key={@exercise.id} exercise={@exercise}/></main>
    <Patterns/>
  </div>
}
