import icons { Icon }
import ./desk { Desk }
import ./keys { Instructions }
import ./lessons/course
import ./picture/drawing { Patterns }
import ./saved
import ./saved/shelf
import ./shelves { Shelves }
import ./sound { MuteButton }
import ./work

// Nothing on the page writes to the browser's storage behind the shelf's back.
claim never uses Storage.set except [saved.save, sound.toggle]

view Page() {
  <div id="top" class="school dark" on.keydown={keys.press(event)}>
    <header class="masthead">
      <h1>"The Scribe's Taut String"</h1>
      <button class="ghost progress" on.click={Window.scroll_to("shelf")}>
        "{shelf.baked.size} of {course.exercises.size} baked"
      </button>
      <MuteButton/>
      <button class="ghost icon" aria-label="How to play" on.click={keys.explain()}>
        <Icon name={icons.circle_question_mark}/>
      </button>
    </header>
    <main><Desk key={work.exercise.id}/></main>
    <Shelves current={work.exercise.id}/>
    <Instructions/>
    <Patterns/>
  </div>
}
