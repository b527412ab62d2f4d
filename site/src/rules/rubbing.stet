// Rubbing out one line, by pressing all of the others again on fresh clay.
import ./point { Point, side }
import ./tablet { Refusal, Stroke, Tablet }

// The tablet as it would be if the line at this place in its list had never been pressed. A line
// goes only through marks that are already there, so this fails if a later one needs that line's.
pub fn rubbed_out(tablet: Tablet, stray: Int, fresh: Tablet) -> Tablet {
  require 0 <= stray < tablet.lines.size

  var clay = fresh
  for at, line in tablet.lines {
    if at == stray { continue }
    again = stroke_along(clay.marks, tablet.marks[line.from], tablet.marks[line.to])
      else fail Refusal.needed(tablet.lines[stray], line)
    clay.press(again) catch _ { panic("the other lines are all different, and there's room") }
  }

  clay
}

// Two of the marks that are on the line through a and b, if there are two.
fn stroke_along(marks: [Point], a: Point, b: Point) -> Stroke? {
  from = try mark_for(marks, a, b)
  Stroke { from, to: try mark_for(marks, b, marks[from]) }
}

// The mark at one end of a string, or else the earliest that would stretch it along the same line.
fn mark_for(marks: [Point], end: Point, other_end: Point) -> Int? {
  if marks.find_where(mark => mark.is_at(end)) is some(found) { return found }
  marks.find_where(mark => side(end, other_end, mark).is_zero() and not mark.is_at(other_end))
}
