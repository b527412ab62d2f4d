// The master's construction, a line at a time.
import icons { Icon }
import ./rules/exercise { Exercise }

pub view Replay(exercise: Exercise, line_count: Int, on.show: Int, on.close) {
  step = exercise.steps[line_count - 1]
  is_last = line_count == exercise.target()

  <div id="replay" class="verdict replay" tabindex="-1">
    <div class="tools">
      <button disabled={line_count == 1} on.click={on.show(line_count - 1)}>
        <Icon name={icons.arrow_left}/>
        "Previous line"
      </button>
      <button class="primary" disabled={is_last} on.click={on.show(line_count + 1)}>
        "Next line"
        <Icon name={icons.arrow_right}/>
      </button>
    </div>
    <div class="verdict" aria-live="polite">
      <h3>"The master joins {step.from} and {step.to}."</h3>
      <p>{step.remark}</p>
      if is_last { <p class="praise">{exercise.reason}</p> }
    </div>
    <button on.click={on.close()}>"Back to your tablet"</button>
  </div>
}

// The ways to get help, from the smaller to the larger.
pub view Help(exercise: Exercise, on.watch) {
  var shows_hint = false

  <div class="tools help">
    <button class="ghost" aria-expanded={@shows_hint} on.click={@shows_hint = not @shows_hint}>
      <Icon name={icons.lightbulb}/>
      "Hint"
    </button>
    <button id="watch" class="ghost" on.click={on.watch()}>
      <Icon name={icons.eye}/>
      "Watch the master"
    </button>
  </div>
  if @shows_hint { <p class="hint">{exercise.hint}</p> }
}
