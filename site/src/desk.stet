// One exercise, with its tablet and everything that's said about it.
import icons { Icon }
import ./board { Board }
import ./lessons/course
import ./rules/attempt { Attempt }
import ./rules/exercise { Exercise }
import ./rules/tablet { Refusal, Stroke }
import ./tally { Tally }
import ./words

pub view Desk(exercise: Exercise) {
  var attempt = Attempt(exercise)
  var refusal: Refusal? = none

  fn hold(mark: Int?) {
    @refusal = none
    @attempt.hold(mark)
  }

  fn touch(mark: Int) {
    from = @attempt.held else return hold(mark)
    if from == mark { hold(none) } else { press(Stroke { from, to: mark }) }
  }

  fn press(line: Stroke) { @refusal = @attempt.press(line) }

  fn undo() {
    @refusal = none
    @attempt.undo()
  }

  fn redo() {
    @refusal = none
    @attempt.redo()
  }

  <div class="desk">
    <Brief exercise={exercise}/>
    <div class="work">
      <Board
        exercise={exercise}
        tablet={@attempt.tablet}
        held={@attempt.held}
        is_wet={@attempt.is_wet()}
        on.touch={touch(value)}
        on.stretch={press(value)}
        on.let_go={hold(none)}
      />
      <p class="prompt" class.refused={@refusal is not none} role="status">
        {if @refusal is some(refusal) { words.refusal(refusal) } else { words.prompt(@attempt) }}
      </p>
    </div>
    <section class="panel">
      <Tally used={@attempt.tablet.lines.size} target={exercise.target()}/>
      <div class="tools">
        <button disabled={not @attempt.can_undo()} on.click={undo()}>
          <Icon name={icons.undo_2}/>"Undo"
        </button>
        <button disabled={not @attempt.can_redo()} on.click={redo()}>
          <Icon name={icons.redo_2}/>"Redo"
        </button>
      </div>
    </section>
  </div>
}

view Brief(exercise: Exercise) {
  <section class="brief">
    <p class="eyebrow">"Tablet {course.number(exercise)} of {course.exercises.size}"</p>
    <h2>{exercise.title}</h2>
    <p class="story">{exercise.story}</p>
    <p class="task">{exercise.task}</p>
  </section>
}
