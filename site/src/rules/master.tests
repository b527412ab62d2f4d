import ../lessons/course
import ./exercise { Step }

test "the master's tablet grows a line at a time, and is only judged at the end" {
  for exercise in course.exercises {
    for count in 0..=exercise.target() {
      shown = masters_attempt(exercise, count)
      expect shown.tablet.lines == exercise.masters_lines()[..count]
      expect shown.is_wet() == (count < exercise.target())
    }
  }
}

test "a target isn't replayable if its answer is wrong, or a line is missing or refused" {
  well = course.exercises[0]
  again = Step { from: "C", to: "A", remark: "This line is there already." }
  expect is_replayable(well)
  expect not is_replayable(Exercise { ..well, answer: "A" })
  expect not is_replayable(Exercise { ..well, steps: well.steps[..1] })
  expect not is_replayable(Exercise { ..well, steps: well.steps + [again] })
}
