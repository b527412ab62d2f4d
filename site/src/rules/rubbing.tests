import random
import ../lessons/course
import ../words
import ./exercise { Exercise }

fn exercise_of(id: Str) -> Exercise { course.find(id) else panic("it's in the course") }

fn stroke_named(name: Str) -> Stroke { Stroke { from: Int(name[0]) - 65, to: Int(name[1]) - 65 } }

// The names of the lines that are left, or else what the player is told.
fn after_rubbing(id: Str, names: Str, stray: Int) -> Text {
  exercise = exercise_of(id)
  before = exercise.replay(names.words().list().map(stroke_named))
  after = rubbed_out(before, stray, exercise.fresh_tablet()) catch refusal {
    return words.refusal(refusal)
  }

  after.lines.map(words.line_name).join(" ")
}

test after_rubbing {
  "well", "AB", 0                           => ""
  "well", "AB AC BD", 0                     => "AC BD"
  "well", "AB AC BD", 2                     => "AB AC"
  "heirs", "ED AC BD EG", 0                 => "AC BD EF"
  "heirs", "ED AC BD GE", 0                 => "AC BD FE"
  "sluice", "AC BD EF CE DE HI KF AM AO", 2 => "AC BD CE DE GH JF AK AM"
}

test "a line that a later one was built on stays, even if that one remakes its own mark" {
  expect after_rubbing("heirs", "AC BD EF", 0)
    == "AC has to stay, since EF couldn't be pressed without it."
  expect after_rubbing("cousins", "BD CE AF", 1)
    == "CE has to stay, since AF couldn't be pressed without it."
}

// On The Orchard, GH marks J on the north bank, which has A, B and E too, and K on the south.
test "a line whose mark goes is named by another that it went through" {
  expect after_rubbing("orchard", "GH DK", 0) == "DC"
  expect after_rubbing("orchard", "GH JE", 0) == "AE"
  expect after_rubbing("orchard", "GH JA", 0) == "BA"
}

// The model presses each of the other lines again, by trying the string on every pair of marks.
fn pressed_without(exercise: Exercise, before: Tablet, stray: Int) -> Tablet? {
  var clay = exercise.fresh_tablet()
  for at, line in before.lines {
    if at == stray { continue }
    on_line = range_of(clay).filter(mark => is_on(before, line, clay.marks[mark]))
    [from, to, ..] = on_line else return none
    clay.press(Stroke { from, to })
  }

  clay
}

fn range_of(tablet: Tablet) -> List<Int> { List.filled_by(tablet.marks.size, at => at) }

fn is_on(tablet: Tablet, line: Stroke, spot: Point) -> Bool {
  side(tablet.marks[line.from], tablet.marks[line.to], spot).is_zero()
}

// Early marks are likelier, so that lines often go through three.
fn scribbled(exercise: Exercise, seed: Int) -> Tablet {
  var rng = random.new(seed), clay = exercise.fresh_tablet()
  for _ in 0..12 {
    (from, to) = (rng.below(min(clay.marks.size, 8)), rng.below(clay.marks.size))
    line = if rng.below(2) == 0 { Stroke { from, to } } else { Stroke { from: to, to: from } }
    if clay.refusal(line) is none { clay.press(line) }
  }

  clay
}

test "every line of a scribbled tablet is rubbed out, or stays, as the model says" {
  var refused = 0, renamed = 0
  for seed in 0..100 {
    exercise = course.exercises[seed % course.exercises.size]
    before = scribbled(exercise, seed)
    for stray in 0..before.lines.size {
      expected = pressed_without(exercise, before, stray)
      after = rubbed_out(before, stray, exercise.fresh_tablet()) catch _ {
        expect expected is none
        refused += 1
        continue
      }

      expect after.marks == expected?.marks and after.lines.size == before.lines.size - 1
      expect after.marks.all(mark => before.marks.has(mark))
      for at, line in after.lines {
        was = before.lines[if at < stray { at } else { at + 1 }]
        for (end, old_end) in [(line.from, was.from), (line.to, was.to)] {
          expect is_on(before, was, after.marks[end])
          if after.marks[end] != before.marks[old_end] {
            expect not exercise.replay(after.lines[..at]).marks.has(before.marks[old_end])
            renamed += 1
          }
        }
      }
    }
  }

  expect refused > 0 and renamed > 0
}
