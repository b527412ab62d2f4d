// Rubbing out one line, by pressing all of the others again on fresh clay.
import ./point { Point, are_in_line, coincide, side }
import ./proofs/lines { has_same_points, is_a_new_line, is_pressing_again, makes_no_new_mark }
import ./tablet { Refusal, Stroke, Tablet, are_distinct, is_marked, joins_two, lies_along }

// The clay began as the tablet did, and has just the first so many of its lines apart from the
// stray, in their order and where they lay. Like any tablet, its marks are what its lines make.
pub spec fn is_without(tablet: Tablet, stray: Int, count: Int, clay: Tablet) -> Bool {
  0 <= stray
    and count <= tablet.lines.size
    and clay.givens() == tablet.givens()
    and clay.banks == tablet.banks
    and clay.lines.size == (if stray < count { count - 1 } else { count })
    and every at in 0..clay.lines.size {
      lies_along(tablet, tablet.lines[if at < stray { at } else { at + 1 }], clay, clay.lines[at])
    }
}

pub spec fn has_no_new_mark(before: Tablet, after: Tablet) -> Bool {
  every mark in after.marks { is_marked(before.marks, mark) }
}

// Without the stray, another line wouldn't have had two marks to go through when its turn came.
pub spec fn is_needed(tablet: Tablet, stray: Int) -> Bool {
  any at in 0..tablet.lines.size {
    any clay: Tablet { is_stuck(tablet, stray, at, clay) }
  }
}

spec fn is_stuck(tablet: Tablet, stray: Int, at: Int, clay: Tablet) -> Bool {
  line = tablet.lines[at]
  at != stray
    and is_without(tablet, stray, at, clay)
    and not has_two_on(clay.marks, tablet.marks[line.from], tablet.marks[line.to])
}

spec fn has_two_on(marks: [Point], a: Point, b: Point) -> Bool {
  any second in 0..marks.size {
    any first in 0..second {
      are_in_line(a, b, marks[first]) and are_in_line(a, b, marks[second])
    }
  }
}

// The tablet as it would be if the line at this place in its list had never been pressed. A line
// goes only through marks that are already there, so this fails if a later one needs that line's.
pub fn rubbed_out(tablet: Tablet, stray: Int, fresh: Tablet) -> Tablet {
  require 0 <= stray < tablet.lines.size
  proved require is_without(tablet, stray, 0, fresh)
  claim if succeeds { is_without(tablet, stray, tablet.lines.size, result) }
  claim if succeeds { has_no_new_mark(tablet, result) } else { is_needed(tablet, stray) }

  var clay = fresh
  for at, line in tablet.lines {
    invariant is_without(tablet, stray, at, clay) and has_no_new_mark(tablet, clay)

    if at == stray { continue }
    again = stroke_along(clay.marks, tablet.marks[line.from], tablet.marks[line.to])
      else fail Refusal.needed(tablet.lines[stray], line)

    prove is_pressing_again(tablet, at, clay, again)
    prove every other in clay.lines { not lies_along(clay, other, clay, again) } by {
      is_a_new_line(tablet, at, clay, again, other)
    }

    spec before = clay
    clay.press(again)
    prove every added in before.marks.size..clay.marks.size {
      is_marked(tablet.marks, clay.marks[added])
    } by {
      makes_no_new_mark(tablet, at, before, again, clay.marks[added])
    }
  }

  clay
}

// Two of the marks that are on the line through a and b, if there are two.
fn stroke_along(marks: [Point], a: Point, b: Point) -> Stroke? {
  proved require not coincide(a, b) and are_distinct(marks)
  claim (result is not none) == has_two_on(marks, a, b)
  claim if result is some(line) {
    joins_two(line, marks.size)
      and are_in_line(a, b, marks[line.from])
      and are_in_line(a, b, marks[line.to])
  }

  // An end that's still marked stays that end.
  claim if result is some(line) and is_marked(marks, a) { coincide(marks[line.from], a) }
  claim if result is some(line) and is_marked(marks, b) { coincide(marks[line.to], b) }

  from = try mark_for(marks, a, b)
  prove are_in_line(a, b, marks[from]) and not coincide(b, marks[from])
  prove every spot: Point { are_in_line(a, b, spot) == are_in_line(b, marks[from], spot) } by {
    has_same_points(a, b, b, marks[from], spot)
  }

  Stroke { from, to: try mark_for(marks, b, marks[from]) }
}

// The mark at one end of a string, or else the earliest that would stretch it along the same line.
fn mark_for(marks: [Point], end: Point, other_end: Point) -> Int? {
  proved require not coincide(end, other_end)
  claim if result is some(at) {
    0 <= at < marks.size
      and are_in_line(end, other_end, marks[at])
      and not coincide(marks[at], other_end)
  } else {
    every mark in marks {
      not are_in_line(end, other_end, mark) or coincide(mark, other_end)
    }
  }

  claim if is_marked(marks, end) { result is some(at) and coincide(marks[at], end) }

  if marks.find_where(mark => mark.is_at(end)) is some(found) { return found }
  marks.find_where(mark => side(end, other_end, mark).is_zero() and not mark.is_at(other_end))
}
