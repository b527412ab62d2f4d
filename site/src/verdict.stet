// What the master says about a tablet that's been handed in.
import icons { Icon }
import ./lessons/course
import ./rules/exercise { Exercise }
import ./rules/goal { Miss }
import ./rules/kiln { Baked }
import ./saved/shelf
import ./words

pub view Failure(miss: Miss, on.flatten) {
  <div id="verdict" class="verdict failed" tabindex="-1">
    <h3>"The master frowns."</h3>
    <p>{words.miss(miss)}</p>
    <button class="primary" on.click={on.flatten()}>
      <Icon name={icons.fingerprint_pattern}/>
      "Flatten it and try again"
    </button>
  </div>
}

pub view Success(exercise: Exercise, baked: Baked, on.start_again) {
  <div id="verdict" class="verdict" tabindex="-1">
    if not shelf.is_kept(exercise) {
      <h3>"Exact, but this browser couldn't save your shelf."</h3>
    } else if shelf.baked.get(exercise.id) is some(shelved)
        and shelved.line_count() < baked.line_count() {
      <h3>"Exact, but your {shelved.line_count()}-line tablet stays on the shelf."</h3>
    } else {
      <h3>"Exact. It's baked and kept."</h3>
    }
    <p>{exercise.reason}</p>
    if baked.earns_seal() or not shelf.is_sealed(exercise) {
      <p class="praise">{words.praise(baked.line_count(), exercise.target())}</p>
    }
    <div class="tools">
      <button on.click={on.start_again()}>"Take fresh clay"</button>
      if course.exercises.get(course.number(exercise)) is some(next) {
        <a class="button primary" href="?tablet={next.id}">
          "Next tablet"
          <Icon name={icons.arrow_right}/>
        </a>
      } else {
        <button class="primary" on.click={Window.scroll_to("shelf")}>"See your shelf"</button>
      }
    </div>
  </div>
}
