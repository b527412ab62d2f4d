import ../rules/choice { choice_of }
import ../rules/kiln { answer_on }
import ../rules/tablet { Stroke, Tablet }

test "the master's construction is legal and correct, and uses the target number of lines" {
  for exercise in exercises {
    tablet = exercise.replay(exercise.masters_lines())
    chosen = choice_of(exercise.goal, tablet.lines, exercise.masters_fences())
    answer = answer_on(exercise.goal, tablet, exercise.masters_mark(), chosen)
      else panic("{exercise.id} has no answer")
    expect (exercise.id, exercise.goal.miss(answer)) == (exercise.id, none)
    expect tablet.lines.size == exercise.target()
  }
}

test "no two exercises share an id" {
  expect Set.of(exercises.map(exercise => exercise.id)).size == exercises.size
}

test "no exercise can be done in three lines or fewer, unless that's its target" {
  set_time_limit(120s)
  for exercise in exercises {
    lines = min(exercise.target() - 1, 3)
    expect (exercise.id, can_solve(exercise, exercise.fresh_tablet(), lines))
      == (exercise.id, false)
  }
}

test "that search does find a construction where there is one" {
  expect (exercises[..3] + [exercises[15]]).all(it => can_solve(it, it.fresh_tablet(), it.target()))
}

fn can_solve(exercise: Exercise, tablet: Tablet, lines: Int) -> Bool {
  if tablet.marks.any(mark => exercise.goal.miss(:mark(mark)) is none) { return true }
  for chosen in choices_with_last(tablet.lines) {
    answer = answer_on(exercise.goal, tablet, none, chosen) else continue
    if exercise.goal.miss(answer) is none { return true }
  }

  if lines == 0 { return false }
  for to in 0..tablet.marks.size {
    for from in 0..to {
      var next = tablet
      next.press(Stroke { from, to }) catch _ { continue }
      if can_solve(exercise, next, lines - 1) { return true }
    }
  }

  false
}

// Any other choice was tried before the last line was pressed.
fn choices_with_last(lines: [Stroke]) -> List<List<Stroke>> {
  last = lines.last() else return []
  var choices: List<List<Stroke>> = [[last]]
  for line in lines[..lines.size - 1] { choices += choices.map(chosen => chosen + [line]) }
  choices
}
