// The open exercise, with its tablet and everything that's said about it.
import icons { Icon }
import ./board { Board }
import ./lessons/course
import ./replay { Help, Replay }
import ./rules/exercise { Exercise }
import ./saved/shelf
import ./tally { Tally }
import ./verdict { Failure, Success }
import ./words
import ./work

pub view Desk() {
  <div class="desk">
    <Brief exercise={work.exercise}/>
    <div class="work">
      <Board
        exercise={work.exercise}
        attempt={work.shown}
        is_masters={work.is_watching}
        smeared={work.smeared}
        on.touch={work.touch(value)}
        on.stretch={work.stretch(value)}
        on.let_go={work.let_go()}
        on.touch_clay={work.touch_clay()}
      />
      <Prompt/>
    </div>
    <section class="panel" tabindex="-1">
      <Tally used={work.shown.tablet.lines.size} target={work.exercise.target()}/>
      if work.watched is some(count) {
        <Replay
          exercise={work.exercise}
          line_count={count}
          on.show={work.watch(value)}
          on.close={work.stop_watching()}
        />
      } else {
        match work.attempt.stage {
          :wet => <Tools/>
          :failed(miss) => <Failure miss={miss} on.flatten={work.flatten()}/>
          :baked(baked) => {
            <Success exercise={work.exercise} baked={baked} on.start_again={work.start_again()}/>
          }
        }
        <Help exercise={work.exercise} on.watch={work.watch(1)}/>
      }
    </section>
  </div>
}

view Brief(exercise: Exercise) {
  <section class="brief">
    <p class="eyebrow">"Tablet {course.number(exercise)} of {course.exercises.size}"</p>
    <h2>{exercise.title}</h2>
    <p class="story">{exercise.story}</p>
    <p class="task">{exercise.task}</p>
  </section>
}

view Prompt() {
  <p id="prompt" class="prompt" class.refused={work.refusal is not none} role="status">
    if work.is_watching {
      "This is the master's tablet. Yours is just as you left it."
    } else if work.refusal is some(refusal) {
      {words.refusal(refusal)}
    } else {
      {words.prompt(work.attempt, shelf.is_kept(work.exercise))}
    }
  </p>
}

view Choices() {
  <div class="choices" role="group" aria-label="Lines to hand in">
    if work.attempt.tablet.lines.is_empty() { <span>"No lines to choose from yet."</span> }
    for at, line in work.attempt.tablet.lines key at {
      <button aria-pressed={work.attempt.chosen.has(line)} on.click={work.choose(line)}>
        {words.line_name(line)}
      </button>
    }
  </div>
}

// Whatever grows with the lines comes last, so that it can't push a button under a resting pointer.
// That's one of three things that keep Undo and Redo still, which ../styles/layout.css lists.
view Tools() {
  <button class="primary" disabled={not work.attempt.can_hand_in()} on.click={work.hand_in()}>
    {words.hand_in_label(work.attempt)}
  </button>
  <div class="tools changes">
    <button disabled={not work.attempt.can_undo()} on.click={work.undo()}>
      <Icon name={icons.undo_2}/>
      "Undo"
    </button>
    <button disabled={not work.attempt.can_redo()} on.click={work.redo()}>
      <Icon name={icons.redo_2}/>
      "Redo"
    </button>
    <button disabled={work.attempt.tablet.lines.is_empty()} on.click={work.flatten()}>
      <Icon name={icons.fingerprint_pattern}/>
      "Flatten"
    </button>
    <button
      id="rub-out"
      disabled={work.attempt.tablet.lines.is_empty()}
      aria-expanded={work.is_asking}
      on.click={work.toggle_question()}
    >
      <Icon name={icons.eraser}/>
      "Rub out"
    </button>
  </div>
  if work.is_asking { <Question/> }
  if not work.exercise.goal.wants_mark() { <Choices/> }
}

view Question() {
  <div id="question" class="question" role="group" aria-labelledby="which-line" tabindex="-1">
    <p id="which-line">"Which line shall I rub out?"</p>
    for at, line in work.attempt.tablet.lines key at {
      name = words.line_name(line)
      <button aria-label="Rub out {name}" on.click={work.rub_out(at)}>{name}</button>
    }
  </div>
}
