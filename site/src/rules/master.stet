// The master's own tablet, which is made by the same rules as a player's.
import ./attempt { Attempt }
import ./choice { choice_of }
import ./exercise { Exercise }
import ./kiln { is_solved }
import ./tablet

// His tablet after this many lines. He hands it in when he's pressed them all.
pub fn masters_attempt(exercise: Exercise, line_count: Int) -> Attempt {
  require 0 <= line_count <= exercise.target()

  spec lines = exercise.masters_lines()
  claim result.exercise == exercise
  claim if exercise.allows(lines) { result.tablet.lines == lines[..line_count] }
  claim if line_count < exercise.target() { result.is_wet() }
  claim if line_count == exercise.target() and exercise.goal is :way(_) {
    (result.stage is :baked(_))
      == is_solved(exercise.goal, result.tablet, exercise.masters_mark(), [])
  }

  claim if line_count == exercise.target() and exercise.goal is not :way(_) {
    result.chosen == choice_of(exercise.goal, result.tablet.lines, exercise.masters_fences())
      and (result.stage is :baked(_))
        == is_solved(exercise.goal, result.tablet, none, result.chosen)
  }

  var shown = Attempt(exercise, lines: exercise.masters_lines()[..line_count])
  proof tablet.needs_every_line(exercise.given_marks(), exercise.given_banks(), lines, line_count)
  if line_count == exercise.target() {
    shown.hold(exercise.masters_mark())
    shown.choose_only(exercise.masters_fences())
    shown.hand_in()
  }

  shown
}

// The replay gets to its end, where it's baked and sealed with just the target number of lines.
pub fn is_replayable(exercise: Exercise) -> Bool {
  claim if result {
    shown = masters_attempt(exercise, exercise.target())
    shown.stage is :baked(_)
      and shown.tablet.lines == exercise.masters_lines()
      and exercise.allows(shown.tablet.lines)
  }

  :baked(baked) = masters_attempt(exercise, exercise.target()).stage else return false
  baked.line_count() == exercise.target() and baked.earns_seal()
}
