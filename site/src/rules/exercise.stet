// One piece of homework: what's on the clay at the start, what's asked, and how the master does it.
import ./goal { Goal }
import ./point { Point }
import ./tablet { Stroke, Tablet, marks_made }

pub type Feature = stone | gate | palm
pub data Landmark { feature: Feature, at: Point }

// One of the master's lines, which goes through the two marks with these names. In a division,
// he hands in those that are fences.
pub data Step { from: Text, to: Text, remark: Text, is_fence: Bool = false }

pub data Exercise {
  key id: Text,
  title: Text,
  story: Text,
  task: Text,
  hint: Text,
  reason: Text,
  field: List<Point>,
  pond: List<Point> = [],
  landmarks: List<Landmark> = [],
  goal: Goal,
  steps: List<Step>,
  // The mark that the master hands in, if the goal is a mark.
  answer: Text? = none,
}

// The target isn't stored anywhere, so it can't differ from what the page replays.
pub fn Exercise.target(self) -> Int { @steps.size }

// The field's corners are marked first, then the pond's, and then the landmarks.
pub spec fn Exercise.given_marks(self) -> [Point] {
  @field + @pond + @landmarks.map(landmark => landmark.at)
}

// A bank joins each corner of the field or the pond to the next, and its last corner to its first.
pub spec fn Exercise.given_banks(self) -> [Stroke] {
  banks_round(0, @field.size) + banks_round(@field.size, @pond.size)
}

spec fn banks_round(first: Size, count: Size) -> [Stroke] {
  range_list(0, count).map(at => bank_from(first, count, at))
}

spec fn bank_from(first: Size, count: Size, at: Int) -> Stroke {
  require 0 <= at < count

  Stroke { from: first + at, to: if at == count - 1 { first } else { first + at + 1 } }
}

// The tablet began as this exercise's fresh clay.
pub spec fn Exercise.is_set_on(self, tablet: Tablet) -> Bool {
  tablet.givens() == @given_marks() and tablet.banks == @given_banks()
}

// Each of the lines can be pressed in its turn, beginning with fresh clay.
pub spec fn Exercise.allows(self, lines: [Stroke]) -> Bool {
  marks_made(@given_marks(), @given_banks(), lines) is not none
}

pub fn Exercise.fresh_tablet(self) -> Tablet {
  claim result.marks == @given_marks() and result.banks == @given_banks()
  claim result.lines.is_empty() and @is_set_on(result)

  givens = @field + @pond + @landmarks.map(landmark => landmark.at)
  banks = ring(0, @field.size) + ring(@field.size, @pond.size)
  Tablet.with_givens(givens, banks) else panic("an exercise's points are all different")
}

fn ring(first: Size, count: Size) -> List<Stroke> {
  claim result == banks_round(first, count)

  List.filled_by(count, at => Stroke { from: first + at, to: first + (at + 1) % count })
}

// Presses the lines on fresh clay, just as a player would, and fails if any is refused.
pub fn Exercise.replay(self, lines: [Stroke]) -> Tablet {
  claim succeeds == @allows(lines)
  claim if succeeds { result.lines == lines and @is_set_on(result) }

  var clay = @fresh_tablet()
  for at, line in lines {
    invariant clay.lines == lines[..at] and @is_set_on(clay)

    proof tablet.needs_every_line(@given_marks(), @given_banks(), lines, at + 1)
    clay.press(line)
  }

  clay
}

pub fn Exercise.masters_lines(self) -> List<Stroke> {
  claim result.size == @steps.size and result.size == @target()

  @steps.map(step => step.line())
}

pub fn Exercise.masters_fences(self) -> List<Stroke> {
  @steps.filter(step => step.is_fence).map(step => step.line())
}

fn Step.line(self) -> Stroke { Stroke { from: mark_named(@from), to: mark_named(@to) } }

pub fn Exercise.masters_mark(self) -> Int? { @answer.map(name => mark_named(name)) }

const letters = "ABCDEFGHIJKLMNOPQRSTUVWXYZ"

// Marks are named in the order that they're made: A to Z, then A2 to Z2, and so on.
pub fn mark_name(mark: Int) -> Text {
  letter = Char(letters[mark % letters.size])
  if mark < letters.size { "{letter}" } else { "{letter}{mark / letters.size + 1}" }
}

// The master's constructions never get as far as a second round of letters.
fn mark_named(name: Str) -> Int {
  letters.find_bytes(name) else panic("the master only names a mark by a letter")
}

expect [0, 25, 26, 53].map(mark_name) == ["A", "Z", "A2", "B3"]
