// Every exercise as a small tablet. A baked one shows the player's own construction.
import ./lessons/course
import ./picture/drawing { Grooves, Land, Landmarks }
import ./picture/judgment { Judgment, Seal }
import ./picture/sketch
import ./rules/exercise { Exercise }
import ./rules/kiln { answer_on }
import ./saved/shelf

pub view Shelves(current: Str) {
  <nav id="shelf" class="shelves" aria-label="The shelf">
    if shelf.first_unbaked() is none { <Colophon/> }
    for lesson in course.lessons {
      <section>
        <h2 class="eyebrow">{lesson.title}</h2>
        <ol>
          for exercise in lesson.exercises {
            <li><Shelved exercise={exercise} is_current={exercise.id == current}/></li>
          }
        </ol>
      </section>
    }
  </nav>
}

view Shelved(exercise: Exercise, is_current: Bool) {
  live baked = shelf.baked.get(exercise.id)
  live tablet = @baked?.tablet else exercise.fresh_tablet()
  live status = if @baked is some(shelved) {
    "{if shelf.is_sealed(exercise) { "Sealed" } else { "Baked" }} in {shelved.line_count()} lines"
  } else {
    "Target {exercise.target()} lines"
  }

  <a
    href="?tablet={exercise.id}"
    aria-current={if is_current { "page" }}
    on.click={Window.scroll_to("top")}
  >
    <div class="tablet" class.baked={@baked is not none}>
      <svg viewBox={sketch.view_box} aria-hidden="true">
        <Land exercise={exercise}/>
        if @baked is some(shelved)
            and answer_on(exercise.goal, shelved.tablet, shelved.mark, shelved.chosen)
              is some(answer) {
          <Judgment goal={exercise.goal} answer={answer} is_correct={true}/>
        }
        <Grooves tablet={@tablet}/>
        <Landmarks landmarks={exercise.landmarks}/>
        if shelf.is_sealed(exercise) { <Seal/> }
      </svg>
    </div>
    <span>{exercise.title}</span>
    <small>{@status}</small>
  </a>
}

// Sumerian students ended a tablet by praising the goddess of writing and of surveying.
view Colophon() {
  unsealed = course.exercises.size - shelf.seal_count

  <div class="colophon">
    <h2>"You may call yourself a scribe."</h2>
    <p>
      if unsealed == 0 {
        "Every field is divided, and every tablet bears the master's seal. Nisaba be praised!"
      } else {
        "Every field is divided. You could still earn {unsealed.with_noun("more seal", "more seals")}."
      }
    </p>
  </div>
}
