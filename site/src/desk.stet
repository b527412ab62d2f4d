// One exercise, with its tablet and everything that's said about it.
import icons { Icon }
import ./board { Board }
import ./lessons/course
import ./picture/thumb { smear_time }
import ./rules/attempt { Attempt }
import ./rules/exercise { Exercise }
import ./rules/tablet { Refusal, Stroke, Tablet }
import ./saved
import ./tally { Tally }
import ./verdict { Failure, Success }
import ./words

pub view Desk(exercise: Exercise) {
  var attempt = saved.resume(exercise)
  var refusal: Refusal? = none
  var smeared: Tablet? = none

  fn hold(mark: Int?) {
    @refusal = none
    @attempt.hold(mark)
  }

  fn touch(mark: Int) {
    from = @attempt.held else return hold(mark)
    if from == mark { hold(none) } else { press(Stroke { from, to: mark }) }
  }

  fn press(line: Stroke) {
    refused = @attempt.press(line)
    settle()
    @refusal = refused
  }

  fn undo() {
    @attempt.undo()
    settle()
  }

  fn redo() {
    @attempt.redo()
    settle()
  }

  fn hand_in() {
    @attempt.hand_in()
    settle()
    Window.focus("verdict")
  }

  fn start_again() {
    @attempt.flatten()
    settle()
  }

  // This follows every change to the clay.
  fn settle() {
    @refusal = none
    saved.save(exercise, @attempt)
  }

  action flatten() {
    restart if running

    @smeared = @attempt.tablet
    start_again()
    await sleep(smear_time)
    @smeared = none
  }

  <div class="desk">
    <Brief exercise={exercise}/>
    <div class="work">
      <Board
        exercise={exercise}
        attempt={@attempt}
        smeared={@smeared}
        on.touch={touch(value)}
        on.stretch={press(value)}
        on.let_go={hold(none)}
      />
      <p class="prompt" class.refused={@refusal is not none} role="status">
        {if @refusal is some(refusal) { words.refusal(refusal) } else { words.prompt(@attempt) }}
      </p>
    </div>
    <section class="panel" tabindex="-1">
      <Tally used={@attempt.tablet.lines.size} target={exercise.target()}/>
      match @attempt.stage {
        :wet => <Tools
          attempt={@attempt}
          on.hand_in={hand_in()}
          on.undo={undo()}
          on.redo={redo()}
          on.flatten={flatten()}
        />
        :failed(miss) => <Failure miss={miss} on.flatten={flatten()}/>
        :baked(baked) => <Success exercise={exercise} baked={baked} on.start_again={start_again()}/>
      }
    </section>
  </div>
}

view Brief(exercise: Exercise) {
  <section class="brief">
    <p class="eyebrow">"Tablet {course.number(exercise)} of {course.exercises.size}"</p>
    <h2>{exercise.title}</h2>
    <p class="story">{exercise.story}</p>
    <p class="task">{exercise.task}</p>
  </section>
}

view Tools(attempt: Attempt, on.hand_in, on.undo, on.redo, on.flatten) {
  <button class="primary" disabled={not attempt.can_hand_in()} on.click={on.hand_in()}>
    {words.hand_in_label(attempt)}
  </button>
  <div class="tools">
    <button disabled={not attempt.can_undo()} on.click={on.undo()}>
      <Icon name={icons.undo_2}/>"Undo"
    </button>
    <button disabled={not attempt.can_redo()} on.click={on.redo()}>
      <Icon name={icons.redo_2}/>"Redo"
    </button>
    <button disabled={attempt.tablet.lines.is_empty()} on.click={on.flatten()}>
      <Icon name={icons.fingerprint_pattern}/>"Flatten"
    </button>
  </div>
}
