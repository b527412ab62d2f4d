// The sentences that the page makes up as it goes.
import ./rules/attempt { Attempt }
import ./rules/division { Flaw }
import ./rules/exercise { mark_name }
import ./rules/fraction { Fraction }
import ./rules/goal { Miss }
import ./rules/tablet { Refusal, Stroke, max_lines }

pub fn line_name(line: Stroke) -> Text { mark_name(line.from) + mark_name(line.to) }

pub fn refusal(refusal: Refusal) -> Text {
  match refusal {
    :no_such_mark | :same_mark => "A line needs two different marks."
    :already_pressed => "There's already a line through those two marks."
    :clay_is_full => "The clay holds only {max_lines} lines. Undo one, or flatten it."
    :needed(line, later) => {
      "{line_name(line)} has to stay, since {line_name(later)} couldn't be pressed without it."
    }
  }
}

// What the player could do next.
pub fn prompt(attempt: Attempt, is_kept: Bool) -> Text {
  if attempt.stage is :failed(_) { return "Near enough is not enough." }
  if attempt.stage is :baked(_) {
    if not is_kept { return "This tablet is baked, but it isn't saved." }
    return "This tablet will last four thousand years."
  }

  if attempt.held is some(mark) {
    other_way = if attempt.exercise.goal.wants_mark() { ", or hand this one in" } else { "" }
    return "The string is pinned at {mark_name(mark)}. Choose a second mark{other_way}."
  }

  if attempt.tablet.lines.is_empty() {
    "Drag the string from one mark to another, or tap the two in turn."
  } else if attempt.exercise.goal.wants_mark() {
    "Each crossing is a new mark. When you have the answer, tap it and hand it in."
  } else if attempt.exercise.goal.wants_fences() {
    "Each crossing is a new mark. Choose the lines that are fences, and hand them in."
  } else {
    "Each crossing is a new mark. When you have the answer, choose that line and hand it in."
  }
}

pub fn hand_in_label(attempt: Attempt) -> Text {
  if attempt.exercise.goal.wants_mark() {
    mark = attempt.held else return "Choose a mark to hand in"
    return "Hand in mark {mark_name(mark)}"
  }

  if attempt.exercise.goal.wants_fences() {
    if attempt.chosen.is_empty() { return "Choose your fences" }
    return "Hand in {attempt.chosen.size.with_noun("fence", "fences")}"
  }

  line = attempt.chosen.first() else return "Press a line to hand in"
  "Hand in line {line_name(line)}"
}

pub fn miss(miss: Miss) -> Text {
  match miss {
    :wrong_kind => "That isn't the kind of answer that he asked for."
    :not_the_center => "That mark isn't the center of the field."
    :off_the_way => "That mark isn't on the line where the answer lies."
    :wrong_part(found, wanted) => {
      "That mark is {way(found)} along. He asked for {way(wanted)}, exactly."
    }
    :not_through => "That line doesn't go through the mark that he named."
    :not_parallel => "That line would meet the bank, if both went far enough."
    :wrong_share(plot, found, wanted) => {
      name = if plot == 0 { "field" } else { "pond" }
      cut = if found.top.is_zero() {
        "That doesn't cut the {name} at all."
      } else {
        "That cuts the {name} into {found.words()} and {found.rest().words()}."
      }

      "{cut} He asked for {wanted.words()}, exactly."
    }
    :flawed(found) => flaw(found)
  }
}

fn flaw(flaw: Flaw) -> Text {
  match flaw {
    :idle_fence(line) => "The fence {line_name(line)} doesn't cut the field."
    :wrong_count(found, wanted) => "That makes {found} shares. He asked for {wanted}."
    :unequal(smallest, wanted) => {
      "The smallest share is {smallest.words()} of the field. "
        + "He asked for {wanted.words()}, exactly."
    }
    :out_of_reach(gate) => "Not every share reaches {gate}."
    :through_palm => "A fence runs through a palm."
    :without_palm => "Not every share has a palm."
  }
}

fn way(part: Fraction) -> Text {
  match part.words() {
    "0" => "none of the way"
    "1" => "the whole way"
    "2" => "twice the way"
    else => "{part.words()} of the way"
  }
}

pub fn praise(used: Int, target: Int) -> Text {
  if used < target {
    return "Fewer lines than the master! He seals it, and says nothing."
  }

  if used == target { return "Not a line was wasted, so the master adds his seal." }
  "You used {used} lines. Do it in {target} to earn the master's seal."
}
