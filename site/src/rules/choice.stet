// Which of a tablet's lines are chosen to be handed in.
import ./goal { Goal }
import ./tablet { Stroke, Tablet, is_same_line }

pub spec fn is_choice(goal: Goal, lines: [Stroke], chosen: [Stroke]) -> Bool {
  (every line in chosen { lines.has(line) }) and match goal {
    :way(_) => chosen.is_empty()
    :canal(_) | :portion(_) => chosen.size == min(lines.size, 1)
    :division(_) => true
  }
}

// Each of the lines that's wanted, in the order that they were pressed.
pub fn as_pressed(lines: [Stroke], wanted: [Stroke]) -> List<Stroke> {
  claim every line: Stroke { result.has(line) == (lines.has(line) and wanted.has(line)) }

  lines.filter(line => wanted.has(line))
}

// What's chosen if these lines are wanted. They may come from a save, and not be on the tablet.
pub fn choice_of(goal: Goal, lines: [Stroke], wanted: [Stroke]) -> List<Stroke> {
  claim is_choice(goal, lines, result)
  claim if goal.wants_fences() { result == as_pressed(lines, wanted) }
  claim if goal.wants_line() and is_choice(goal, lines, wanted) { result == wanted }
  claim if goal.wants_line() and wanted.is_empty() { result == last_of(lines) }

  found = as_pressed(lines, wanted)
  match goal {
    :way(_) => []
    :canal(_) | :portion(_) => if found.is_empty() { last_of(lines) } else { last_of(found) }
    :division(_) => found
  }
}

// What's chosen once the tablet's lines have changed to these. Only fences stay chosen, and they're
// given by the names that they have now.
pub fn after_change(goal: Goal, lines: [Stroke], chosen: [Stroke]) -> List<Stroke> {
  choice_of(goal, lines, if goal.wants_fences() { chosen } else { [] })
}

// What one tablet's chosen lines are called on another, if they're on it. Pressing only adds marks,
// so it renames nothing. But rubbing out letters them anew, and Undo and Redo may step over that,
// so those three have to find each line by where it lies.
pub fn renamed(chosen: [Stroke], before: Tablet, after: Tablet) -> List<Stroke> {
  after.lines.filter(line => chosen.any(earlier => is_same_line(before, earlier, after, line)))
}

pub fn after_choosing(goal: Goal, lines: [Stroke], chosen: [Stroke], line: Stroke) -> List<Stroke> {
  if not goal.wants_fences() { return choice_of(goal, lines, [line]) }
  choice_of(
    goal,
    lines,
    if chosen.has(line) { chosen.filter(it => it != line) } else { chosen + [line] },
  )
}

pub fn last_of(lines: [Stroke]) -> List<Stroke> {
  claim result == lines[max(lines.size - 1, 0)..]

  if lines.last() is some(line) { [line] } else { [] }
}
