// One piece of homework: what's on the clay at the start, what's asked, and how the master does it.
import ./goal { Goal }
import ./point { Point }
import ./tablet { Stroke, Tablet }

pub type Feature = stone | gate | palm
pub data Landmark { feature: Feature, at: Point }

// One of the master's lines, which goes through the two marks with these names.
pub data Step { from: Text, to: Text, remark: Text }

pub data Exercise {
  key id: Text,
  title: Text,
  story: Text,
  task: Text,
  hint: Text,
  reason: Text,
  field: List<Point>,
  pond: List<Point> = [],
  landmarks: List<Landmark> = [],
  goal: Goal,
  steps: List<Step>,
  // The mark that the master hands in, if the goal is a mark.
  answer: Text? = none,
}

// The target isn't stored anywhere, so it can't differ from what the page replays.
pub fn Exercise.target(self) -> Int { @steps.size }

// The field's corners are marked first, then the pond's, and then the landmarks.
pub spec fn Exercise.given_marks(self) -> [Point] {
  @field + @pond + @landmarks.map(landmark => landmark.at)
}

// A bank joins each corner of the field or the pond to the next, and its last corner to its first.
pub spec fn Exercise.given_banks(self) -> [Stroke] {
  banks_round(0, @field.size) + banks_round(@field.size, @pond.size)
}

spec fn banks_round(first: Size, count: Size) -> [Stroke] {
  range_list(0, count).map(at => bank_from(first, count, at))
}

spec fn bank_from(first: Size, count: Size, at: Int) -> Stroke {
  require 0 <= at < count

  Stroke { from: first + at, to: if at == count - 1 { first } else { first + at + 1 } }
}

pub fn Exercise.fresh_tablet(self) -> Tablet {
  claim result.marks == @given_marks() and result.banks == @given_banks()
  claim result.lines.is_empty()

  givens = @field + @pond + @landmarks.map(landmark => landmark.at)
  banks = ring(0, @field.size) + ring(@field.size, @pond.size)
  Tablet.with_givens(givens, banks) else panic("an exercise's points are all different")
}

fn ring(first: Size, count: Size) -> List<Stroke> {
  claim result == banks_round(first, count)

  List.filled_by(count, at => Stroke { from: first + at, to: first + (at + 1) % count })
}

// Presses the lines on fresh clay, just as a player would, and fails if any is refused.
pub fn Exercise.replay(self, lines: [Stroke]) -> Tablet {
  claim if succeeds { result.lines == lines }

  var tablet = @fresh_tablet()
  for line in lines { tablet.press(line) }

  tablet
}

pub fn Exercise.masters_lines(self) -> List<Stroke> {
  claim result.size == @target()

  @steps.map(step => Stroke { from: mark_named(step.from), to: mark_named(step.to) })
}

pub fn Exercise.masters_mark(self) -> Int? { @answer.map(name => mark_named(name)) }

const letters = "ABCDEFGHIJKLMNOPQRSTUVWXYZ"

// Marks are named in the order that they're made: A to Z, then A2 to Z2, and so on.
pub fn mark_name(mark: Int) -> Text {
  letter = Char(letters[mark % letters.size])
  if mark < letters.size { "{letter}" } else { "{letter}{mark / letters.size + 1}" }
}

// The master's constructions never get as far as a second round of letters.
fn mark_named(name: Str) -> Int {
  letters.find_bytes(name) else panic("the master only names a mark by a letter")
}

expect [0, 25, 26, 53].map(mark_name) == ["A", "Z", "A2", "B3"]
