// Baking a tablet, and keeping it.
import json { Json }
import ./exercise { Exercise }
import ./goal { Answer, Goal, Miss, is_correct }
import ./tablet { Stroke, Tablet }

// Only a correct answer is ever baked. Nothing outside this file can make one of these.
pub type Baked { pub readonly goal: Goal, pub readonly tablet: Tablet, pub readonly mark: Int? }
  claim is_solved(@goal, @tablet, @mark)

pub spec fn is_solved(goal: Goal, tablet: Tablet, mark: Int?) -> Bool {
  handed_in(tablet, mark) is some(answer) and is_correct(goal, answer)
}

// A tablet's answer is the chosen mark, or if there's none, the line that was pressed last.
spec fn handed_in(tablet: Tablet, chosen: Int?) -> Answer? {
  (marks, lines) = (tablet.marks, tablet.lines)
  match chosen {
    some(mark) if 0 <= mark < marks.size => :mark(marks[mark])
    none if lines.size > 0 =>
      :line(marks[lines[lines.size - 1].from], marks[lines[lines.size - 1].to])
    else => none
  }
}

pub fn answer_on(tablet: Tablet, chosen: Int?) -> Answer? {
  claim result == handed_in(tablet, chosen)

  if chosen is some(mark) { return :mark(try tablet.marks.get(mark)) }
  line = try tablet.lines.last()
  :line(tablet.marks[line.from], tablet.marks[line.to])
}

pub fn bake(goal: Goal, tablet: Tablet, mark: Int?) -> Baked {
  claim succeeds == is_solved(goal, tablet, mark)
  claim if succeeds {
    result.goal == goal and result.tablet == tablet and result.mark == mark
  }

  answer = answer_on(tablet, mark) else fail Miss.wrong_kind
  if goal.miss(answer) is some(miss) { fail miss }
  Baked { goal, tablet, mark }
}

pub fn Baked.line_count(self) -> Int { @tablet.lines.size }

pub fn Baked.earns_seal(self, exercise: Exercise) -> Bool { @line_count() <= exercise.target() }

// What's saved of a baked tablet: just enough to make it again.
pub data Construction { lines: List<Stroke>, mark: Int? = none }
Construction is Json

// A saved construction isn't trusted. It's pressed and judged afresh, and is none if it fails.
pub fn Construction.baked_for(self, exercise: Exercise) -> Baked? {
  claim if result is some(baked) { baked.goal == exercise.goal and baked.tablet.lines == @lines }

  tablet = exercise.replay(@lines) catch _ { return none }
  bake(exercise.goal, tablet, @mark) catch _ { return none }
}

// The best construction so far for each exercise, by its id.
pub data Shelf { constructions: Map<Text, Construction> = Map() }
Shelf is Json

pub fn Shelf.find(self, exercise: Exercise) -> Baked? {
  construction = try @constructions.get(exercise.id)
  construction.baked_for(exercise)
}

// Puts the tablet on the shelf, unless a correct one with fewer lines is there already.
pub fn Shelf.keep(edit self, exercise: Exercise, baked: Baked) {
  spec has_shorter =
    (old self).find(exercise) is some(kept) and kept.line_count() < baked.line_count()
  claim if has_shorter { identical(self, old self) }
  claim if not has_shorter {
    @constructions.get(exercise.id) == Construction { lines: baked.tablet.lines, mark: baked.mark }
  }

  // Baking one tablet never costs anyone another.
  claim every id, other in old @constructions {
    id == exercise.id or @constructions.get(id) == other
  }

  if @find(exercise) is some(kept) and kept.line_count() < baked.line_count() { return }
  @constructions[exercise.id] = Construction { lines: baked.tablet.lines, mark: baked.mark }
}
