// One exercise, with its tablet and everything that's said about it.
import icons { Icon }
import ./board { Board }
import ./lessons/course
import ./picture/thumb { smear_time }
import ./replay { Help, Replay, masters_attempt }
import ./rules/attempt { Attempt }
import ./rules/exercise { Exercise }
import ./rules/tablet { Refusal, Stroke, Tablet }
import ./saved
import ./tally { Tally }
import ./verdict { Failure, Success }
import ./words

pub view Desk(exercise: Exercise) {
  var attempt = saved.resume(exercise)
  var refusal: Refusal? = none
  var smeared: Tablet? = none

  // How many of the master's lines are showing, while the player watches him.
  var watched: Int? = none

  live shown = if @watched is some(count) { masters_attempt(exercise, count) } else { @attempt }
  live prompt = if @watched is not none {
    "This is the master's tablet. Yours is just as you left it."
  } else if @refusal is some(refusal) {
    words.refusal(refusal)
  } else {
    words.prompt(@attempt)
  }

  fn hold(mark: Int?) {
    @refusal = none
    @attempt.hold(mark)
  }

  fn touch(mark: Int) {
    if @watched is not none { return }
    from = @attempt.held else return hold(mark)
    if from == mark { hold(none) } else { press(Stroke { from, to: mark }) }
  }

  fn press(line: Stroke) {
    refused = @attempt.press(line)
    settle()
    @refusal = refused
  }

  fn undo() {
    @attempt.undo()
    settle()
  }

  fn redo() {
    @attempt.redo()
    settle()
  }

  fn hand_in() {
    @attempt.hand_in()
    settle()
    Window.focus("verdict")
  }

  fn start_again() {
    @attempt.flatten()
    settle()
  }

  // This follows every change to the clay.
  fn settle() {
    @refusal = none
    saved.save(exercise, @attempt)
  }

  action flatten() {
    restart if running

    @smeared = @attempt.tablet
    start_again()
    await sleep(smear_time)
    @smeared = none
  }

  fn watch() {
    hold(none)
    @watched = 1
    Window.focus("replay")
  }

  fn stop_watching() {
    @watched = none
    Window.focus("watch")
  }

  <div class="desk">
    <Brief exercise={exercise}/>
    <div class="work">
      <Board
        exercise={exercise}
        attempt={@shown}
        is_masters={@watched is not none}
        smeared={@smeared}
        on.touch={touch(value)}
        on.stretch={press(value)}
        on.let_go={hold(none)}
      />
      <p class="prompt" class.refused={@refusal is not none} role="status">{@prompt}</p>
    </div>
    <section class="panel" tabindex="-1">
      <Tally used={@shown.tablet.lines.size} target={exercise.target()}/>
      if @watched is some(count) {
        <Replay
          exercise={exercise}
          line_count={count}
          on.show={@watched = value}
          on.close={stop_watching()}
        />
      } else {
        match @attempt.stage {
          :wet => <Tools
            attempt={@attempt}
            on.hand_in={hand_in()}
            on.undo={undo()}
            on.redo={redo()}
            on.flatten={flatten()}
          />
          :failed(miss) => <Failure miss={miss} on.flatten={flatten()}/>
          :baked(baked) => <Success
            exercise={exercise}
            baked={baked}
            on.start_again={start_again()}
          />
        }
        <Help exercise={exercise} on.watch={watch()}/>
      }
    </section>
  </div>
}

view Brief(exercise: Exercise) {
  <section class="brief">
    <p class="eyebrow">"Tablet {course.number(exercise)} of {course.exercises.size}"</p>
    <h2>{exercise.title}</h2>
    <p class="story">{exercise.story}</p>
    <p class="task">{exercise.task}</p>
  </section>
}

view Tools(attempt: Attempt, on.hand_in, on.undo, on.redo, on.flatten) {
  <button class="primary" disabled={not attempt.can_hand_in()} on.click={on.hand_in()}>
    {words.hand_in_label(attempt)}
  </button>
  <div class="tools">
    <button disabled={not attempt.can_undo()} on.click={on.undo()}>
      <Icon name={icons.undo_2}/>"Undo"
    </button>
    <button disabled={not attempt.can_redo()} on.click={on.redo()}>
      <Icon name={icons.redo_2}/>"Redo"
    </button>
    <button disabled={attempt.tablet.lines.is_empty()} on.click={on.flatten()}>
      <Icon name={icons.fingerprint_pattern}/>"Flatten"
    </button>
  </div>
}
