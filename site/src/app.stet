import router
import ./desk { Desk }
import ./lessons/course
import ./picture/drawing { Patterns }
import ./saved
import ./shelves { Shelves }

view Page() {
  // This is chosen once, so that baking a tablet doesn't whisk it away.
  var opening = saved.first_unbaked() else course.exercises[0]
  live exercise = course.find(router.query("tablet") else "") else @opening

  <div id="top" class="school dark">
    <header class="masthead">
      <h1>"The Scribe's Taut String"</h1>
      <button class="ghost progress" on.click={Window.scroll_to("shelf")}>
        "{saved.baked.size} of {course.exercises.size} baked"
      </button>
    </header>
    <main><Desk key={@exercise.id} exercise={@exercise}/></main>
    <Shelves current={@exercise.id}/>
    <Patterns/>
  </div>
}
