import ../lessons/course

type Mark = Int where -1 <= it <= 8
type Deed = hold(Mark) | press(Mark, Mark) | undo | redo | hand_in | flatten

fn well_with_diagonals() -> Attempt {
  Attempt(course.exercises[0], lines: course.exercises[0].masters_lines())
}

test "undoing a line takes its marks away, and lets go of them" {
  var attempt = well_with_diagonals()
  attempt.hold(4)
  attempt.undo()
  expect (attempt.tablet.marks.size, attempt.held) == (4, none)
  attempt.redo()
  expect attempt.tablet.marks.size == 5
}

test "undo brings back wet clay that was flattened, but not a failed attempt" {
  var attempt = well_with_diagonals()
  attempt.flatten()
  attempt.undo()
  expect attempt.tablet.lines.size == 2
  attempt.hold(1)
  attempt.hand_in()
  expect attempt.stage == :failed(:off_the_way)
  attempt.flatten()
  expect not attempt.can_undo() and not attempt.can_redo()
}

test "a damaged draft is kept as far as it's sound" {
  lines = [Stroke { from: 0, to: 2 }, Stroke { from: 1, to: 40 }, Stroke { from: 1, to: 3 }]
  expect Attempt(course.exercises[0], lines: lines).tablet.lines == lines[..1]
}

test "whatever is done, the tablet is just what its lines would make" (deeds: List<Deed>) {
  exercise = course.exercises[2]
  var attempt = Attempt(exercise)
  for deed in deeds {
    match deed {
      :hold(mark) => attempt.hold(mark)
      :press(from, to) => _ = attempt.press(Stroke { from, to })
      :undo => attempt.undo()
      :redo => attempt.redo()
      :hand_in => attempt.hand_in()
      :flatten => attempt.flatten()
    }

    expect attempt.tablet == exercise.replay(attempt.tablet.lines)
    if attempt.held is some(mark) { expect 0 <= mark < attempt.tablet.marks.size }
  }
}
