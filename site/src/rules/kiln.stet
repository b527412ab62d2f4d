// Baking a tablet, and keeping it.
import json { Json }
import ./choice { as_pressed, last_of }
import ./exercise { Exercise }
import ./goal { Answer, Goal, Miss, is_correct, quotes_truly }
import ./shares { Fence }
import ./tablet { Stroke, Tablet }

// Only a correct answer is ever baked. Nothing outside this file can make one of these.
pub type Baked {
  pub readonly exercise: Exercise,
  pub readonly tablet: Tablet,
  pub readonly mark: Int?,
  pub readonly chosen: List<Stroke>,
}
  claim @exercise.is_set_on(@tablet) and is_solved(@exercise.goal, @tablet, @mark, @chosen)
  claim every line in @chosen { @tablet.lines.has(line) }

pub spec fn is_solved(goal: Goal, tablet: Tablet, mark: Int?, chosen: [Stroke]) -> Bool {
  handed_in(goal, tablet, mark, chosen) is some(answer) and is_correct(goal, answer)
}

// A tablet's answer is a mark or the chosen lines, and never anything that isn't on that tablet.
spec fn handed_in(goal: Goal, tablet: Tablet, mark: Int?, chosen: [Stroke]) -> Answer? {
  marks = tablet.marks
  if not every line in chosen { tablet.lines.has(line) } { return none }
  match mark {
    some(at) if 0 <= at < marks.size and chosen.is_empty() => :mark(marks[at])
    none if goal.wants_fences() => :fences(fences_on(tablet, chosen))
    none if chosen.size == 1 => :line(marks[chosen[0].from], marks[chosen[0].to])
    else => none
  }
}

pub fn answer_on(goal: Goal, tablet: Tablet, mark: Int?, chosen: [Stroke]) -> Answer? {
  claim result == handed_in(goal, tablet, mark, chosen)

  if not chosen.all(line => tablet.lines.has(line)) { return none }
  match (mark, chosen) {
    (some(at), []) => :mark(try tablet.marks.get(at))
    (none, _) if goal.wants_fences() => :fences(fences_on(tablet, chosen))
    (none, [line]) => :line(tablet.marks[line.from], tablet.marks[line.to])
    else => none
  }
}

fn fences_on(tablet: Tablet, chosen: [Stroke]) -> List<Fence> {
  claim result.map(fence => fence.stroke) == as_pressed(tablet.lines, chosen)
  claim every fence in result {
    fence.a == tablet.marks[fence.stroke.from] and fence.b == tablet.marks[fence.stroke.to]
  }

  as_pressed(tablet.lines, chosen)
    .map(stroke => Fence { stroke, a: tablet.marks[stroke.from], b: tablet.marks[stroke.to] })
}

// The order of choosing never matters, since the judge is given the very same answer.
pub proof fn order_never_matters(goal: Goal, tablet: Tablet, first: [Stroke], second: [Stroke]) {
  require goal.wants_fences() and every line: Stroke { first.has(line) == second.has(line) }
  claim handed_in(goal, tablet, none, first) == handed_in(goal, tablet, none, second)

  filter_same(tablet.lines, line => first.has(line), line => second.has(line))
}

pub fn bake(exercise: Exercise, tablet: Tablet, mark: Int?, chosen: [Stroke] = []) -> Baked {
  proved require exercise.is_set_on(tablet)
  claim succeeds == is_solved(exercise.goal, tablet, mark, chosen)
  claim if fails Miss(miss) { quotes_truly(miss, exercise.goal) }
  claim if succeeds {
    result.exercise == exercise
      and result.tablet == tablet
      and result.mark == mark
      and result.chosen == chosen
  }

  answer = answer_on(exercise.goal, tablet, mark, chosen) else fail Miss.wrong_kind
  if exercise.goal.miss(answer) is some(miss) { fail miss }
  Baked { exercise, tablet, mark, chosen }
}

pub fn Baked.line_count(self) -> Int { @tablet.lines.size }

pub fn Baked.earns_seal(self) -> Bool {
  // It has no more lines than the master takes steps.
  claim result == (@tablet.lines.size <= @exercise.steps.size)

  @line_count() <= @exercise.target()
}

// What's saved of a baked tablet: just enough to make it again.
pub data Construction { lines: List<Stroke>, mark: Int? = none, chosen: List<Stroke>? = none }
Construction is Json

// Before lines could be chosen, a tablet with no mark was judged by its last line.
fn Construction.choice(self) -> List<Stroke> {
  if @chosen is some(chosen) { return chosen }
  if @mark is none { last_of(@lines) } else { [] }
}

spec fn Construction.describes(self, exercise: Exercise, baked: Baked) -> Bool {
  baked.exercise == exercise
    and baked.tablet.lines == @lines
    and baked.mark == @mark
    and baked.chosen == @choice()
}

// A saved construction isn't trusted. It's pressed and judged afresh, and is none if it fails.
pub fn Construction.baked_for(self, exercise: Exercise) -> Baked? {
  claim if result is some(baked) { @describes(exercise, baked) }

  // Whatever tablet was saved, the very same one comes back.
  claim every baked: Baked {
    if @describes(exercise, baked) { result == baked }
  }

  tablet = exercise.replay(@lines) catch _ { return none }
  bake(exercise, tablet, @mark, chosen: @choice()) catch _ { return none }
}

// The best construction so far for each exercise, by its id.
pub data Shelf { constructions: Map<Text, Construction> = Map() }
Shelf is Json

spec fn Shelf.holds(self, exercise: Exercise, baked: Baked) -> Bool {
  @constructions.get(exercise.id) is some(saved) and saved.describes(exercise, baked)
}

pub fn Shelf.find(self, exercise: Exercise) -> Baked? {
  claim if result is some(baked) { @holds(exercise, baked) }
  claim every baked: Baked {
    if @holds(exercise, baked) { result == baked }
  }

  construction = try @constructions.get(exercise.id)
  construction.baked_for(exercise)
}

// Puts the tablet on the shelf, unless a correct one with fewer lines is there already.
pub fn Shelf.keep(edit self, baked: Baked) {
  spec exercise = baked.exercise
  spec has_shorter =
    (old self).find(exercise) is some(kept) and kept.tablet.lines.size < baked.tablet.lines.size
  claim if has_shorter { identical(self, old self) } else { @holds(exercise, baked) }

  // Baking a tablet never leaves its place empty, and never costs anyone a better one or another.
  claim if @find(exercise) returns found { found is some(kept) and is_no_longer(kept, baked) }
  claim if (old self).find(exercise) is some(earlier) and @find(exercise) returns found {
    found is some(kept) and is_no_longer(kept, earlier)
  }

  claim every id: Text {
    id == exercise.id or @constructions.get(id) == old @constructions.get(id)
  }

  if @find(baked.exercise) is some(kept) and kept.line_count() < baked.line_count() { return }
  @constructions[baked.exercise.id] = Construction {
    lines: baked.tablet.lines,
    mark: baked.mark,
    chosen: if baked.mark is none { baked.chosen } else { none },
  }
}

// This shelf, with each of the tablets put on it in turn.
pub fn Shelf.keeping(self, tablets: [Baked]) -> Shelf {
  // No tablet is lost, whether it was on the shelf or is one of these, except to one that's no
  // longer. That's for any exercise whose id isn't also another's.
  claim every baked: Baked {
    if (@holds(baked.exercise, baked) or tablets.has(baked))
        and has_own_id(baked.exercise, tablets) {
      result.does_as_well_as(baked)
    }
  }

  claim every id: Text {
    tablets.any(it => it.exercise.id == id)
      or result.constructions.get(id) == @constructions.get(id)
  }

  var shelf = self
  for at, made in tablets {
    invariant every baked: Baked {
      if (@holds(baked.exercise, baked) or tablets[..at].has(baked))
          and has_own_id(baked.exercise, tablets) {
        shelf.does_as_well_as(baked)
      }
    }

    invariant every id: Text {
      tablets[..at].any(it => it.exercise.id == id)
        or shelf.constructions.get(id) == @constructions.get(id)
    }

    shelf.keep(made)
  }

  shelf
}

spec fn has_own_id(exercise: Exercise, tablets: [Baked]) -> Bool {
  every other in tablets {
    other.exercise.id != exercise.id or other.exercise == exercise
  }
}

spec fn Shelf.does_as_well_as(self, baked: Baked) -> Bool {
  any kept: Baked { @holds(baked.exercise, kept) and is_no_longer(kept, baked) }
}

spec fn is_no_longer(a: Baked, b: Baked) -> Bool { a.tablet.lines.size <= b.tablet.lines.size }

// The browser keeps the shelf as JSON.
pub proof fn shelf_reads_back(shelf: Shelf) {
  claim json.try_decode<Shelf>(json.encode(shelf)) == shelf
}
