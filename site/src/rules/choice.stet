// Which of a tablet's lines are chosen to be handed in.
import ./goal { Goal }
import ./tablet { Stroke, Tablet, is_same_line }

pub spec fn is_choice(goal: Goal, lines: [Stroke], chosen: [Stroke]) -> Bool {
  (every line in chosen { lines.has(line) }) and match goal {
    :way(_) => chosen.is_empty()
    :canal(_) | :portion(_) => chosen.size == min(lines.size, 1)
    :division(_) => true
  }
}

// Each of the lines that's wanted, in the order that they were pressed.
pub fn as_pressed(lines: [Stroke], wanted: [Stroke]) -> List<Stroke> {
  claim every line: Stroke { result.has(line) == (lines.has(line) and wanted.has(line)) }

  lines.filter(line => wanted.has(line))
}

// What's chosen if these lines are wanted. They may come from a save, and not be on the tablet.
pub fn choice_of(goal: Goal, lines: [Stroke], wanted: [Stroke]) -> List<Stroke> {
  claim is_choice(goal, lines, result)
  claim if goal.wants_fences() { result == as_pressed(lines, wanted) }
  claim if goal.wants_line() and is_choice(goal, lines, wanted) { result == wanted }
  claim if goal.wants_line() and wanted.is_empty() { result == last_of(lines) }

  found = as_pressed(lines, wanted)
  match goal {
    :way(_) => []
    :canal(_) | :portion(_) => if found.is_empty() { last_of(lines) } else { last_of(found) }
    :division(_) => found
  }
}

// What's chosen once the tablet's lines have changed to these. Only fences stay chosen.
pub fn after_change(goal: Goal, lines: [Stroke], chosen: [Stroke]) -> List<Stroke> {
  choice_of(goal, lines, if goal.wants_fences() { chosen } else { [] })
}

// What's chosen once one tablet has replaced another. Their marks may be lettered differently, so a
// fence is known by where it lies, and not by its name.
pub fn after_relettering(
  goal: Goal,
  before: Tablet,
  chosen: [Stroke],
  after: Tablet,
) -> List<Stroke> {
  still_chosen =
    after.lines.filter(line => chosen.any(fence => is_same_line(before, fence, after, line)))
  after_change(goal, after.lines, still_chosen)
}

pub fn after_choosing(goal: Goal, lines: [Stroke], chosen: [Stroke], line: Stroke) -> List<Stroke> {
  if not goal.wants_fences() { return choice_of(goal, lines, [line]) }
  choice_of(
    goal,
    lines,
    if chosen.has(line) { chosen.filter(it => it != line) } else { chosen + [line] },
  )
}

pub fn last_of(lines: [Stroke]) -> List<Stroke> {
  claim result == lines[max(lines.size - 1, 0)..]

  if lines.last() is some(line) { [line] } else { [] }
}
