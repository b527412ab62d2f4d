// The sentences that the page makes up as it goes.
import ./rules/attempt { Attempt }
import ./rules/exercise { mark_name }
import ./rules/tablet { Refusal, Stroke, max_lines }

pub fn line_name(line: Stroke) -> Text { mark_name(line.from) + mark_name(line.to) }

pub fn refusal(refusal: Refusal) -> Text {
  match refusal {
    :no_such_mark | :same_mark => "A line needs two different marks."
    :already_pressed => "There's already a line through those two marks."
    :clay_is_full => "The clay holds only {max_lines} lines. Undo one, or flatten it."
  }
}

// What the player could do next.
pub fn prompt(attempt: Attempt) -> Text {
  if attempt.held is some(mark) {
    other_way = if attempt.goal.wants_mark() { ", or hand this one in" } else { "" }
    return "The string is pinned at {mark_name(mark)}. Choose a second mark{other_way}."
  }

  if attempt.tablet.lines.is_empty() {
    "Drag the string from one mark to another, or tap the two in turn."
  } else if attempt.goal.wants_mark() {
    "Each crossing is a new mark. When you have the answer, tap it and hand it in."
  } else {
    "Each crossing is a new mark. When your last line is the answer, hand it in."
  }
}
