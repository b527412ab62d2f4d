// One try at an exercise, from fresh clay until it's baked or flattened.
import extra/undo
import ./choice { after_change, after_choosing, choice_of, is_choice, last_of, renamed }
import ./exercise { Exercise }
import ./goal { Miss, quotes_truly }
import ./kiln { Baked, is_solved }
import ./rubbing { has_no_new_mark, is_needed, is_without, rubbed_out }
import ./tablet { Refusal, Stroke, Tablet, is_pressed, lies_along }

// A tablet can be changed only while it's wet. Once it's been judged, all that's left to do is to
// start again.
pub type Stage = wet | failed(Miss) | baked(Baked)

pub type Attempt {
  pub readonly exercise: Exercise,
  pub readonly tablet: Tablet,
  pub readonly stage: Stage = :wet,
  // The mark that one end of the string is pinned to, which is also the mark to hand in.
  pub readonly held: Int? = none,
  // The lines to hand in.
  pub readonly chosen: List<Stroke> = [],
  fresh: Tablet,
  history: undo.History<Tablet> = undo.History<Tablet>.new(),
}
  claim @exercise.is_set_on(@tablet) and @exercise.is_set_on(@fresh) and @fresh.lines.is_empty()
  claim if @held is some(mark) { 0 <= mark < @tablet.marks.size }
  claim is_choice(@exercise.goal, @tablet.lines, @chosen)
  claim @history.max_steps > 0

  // A verdict is always about the very tablet, mark and lines that are in hand.
  claim match @stage {
    :wet => true
    :failed(miss) =>
      not is_solved(@exercise.goal, @tablet, @held, @chosen) and quotes_truly(miss, @exercise.goal)
    :baked(baked) => baked.exercise == @exercise
      and baked.tablet == @tablet
      and baked.mark == @held
      and baked.chosen == @chosen
  }

  claim every pub method { @exercise == old @exercise }
  claim every pub method except [flatten] {
    if not old @is_wet() { identical(self, old self) }
  }

  // Where the answer is one line, any change to the lines chooses the last again.
  claim every pub method {
    if @exercise.goal.wants_line() and @tablet.lines != old @tablet.lines {
      @chosen == last_of(@tablet.lines)
    }
  }

  // A fence is chosen only by choosing it, and stays so for as long as it's on the clay.
  claim every pub method except [choose, choose_only, stretch, rub_out, undo, redo] {
    keeps_fences(old self, self)
  }

spec fn keeps_fences(before: Attempt, after: Attempt) -> Bool {
  not before.exercise.goal.wants_fences() or every line: Stroke {
    after.chosen.has(line) == (before.chosen.has(line) and after.tablet.lines.has(line))
  }
}

// The same, where the marks may have been lettered anew: a line is chosen if and only if it lies
// just where a chosen one did.
spec fn follows_fences(before: Attempt, after: Attempt) -> Bool {
  not before.exercise.goal.wants_fences() or every line in after.tablet.lines {
    after.chosen.has(line)
      == any fence in before.chosen { lies_along(before.tablet, fence, after.tablet, line) }
  }
}

// The tablet that Undo would bring back, if there's one.
spec fn Attempt.behind(self) -> Tablet? {
  var history = @history, clay = @tablet
  is_undone = history.undo(edit clay)
  if is_undone { clay } else { none }
}

// The tablet that Redo would bring back, if there's one.
spec fn Attempt.ahead(self) -> Tablet? {
  var history = @history, clay = @tablet
  is_redone = history.redo(edit clay)
  if is_redone { clay } else { none }
}

// Goes on from some earlier lines, as far as the first that can't be pressed.
pub fn Attempt.new(exercise: Exercise, lines: [Stroke] = []) -> Attempt {
  spec count = result.tablet.lines.size
  claim result.exercise == exercise and result.is_wet() and result.held is none
  claim count <= lines.size and result.tablet.lines == lines[..count]
  claim if count < lines.size { not result.tablet.allows(lines[count]) }
  claim (count == lines.size) == exercise.allows(lines)

  fresh = exercise.fresh_tablet()
  var attempt = Attempt { exercise, tablet: fresh, fresh }
  for at, line in lines {
    invariant attempt.tablet.lines == lines[..at]

    proof tablet.needs_every_line(exercise.given_marks(), exercise.given_banks(), lines, at + 1)
    if attempt.press(line) is not none { break }
  }

  attempt
}

pub fn Attempt.already_baked(baked: Baked) -> Attempt {
  claim result.stage == :baked(baked)

  Attempt {
    exercise: baked.exercise,
    tablet: baked.tablet,
    stage: :baked(baked),
    held: baked.mark,
    chosen: baked.chosen,
    fresh: baked.exercise.fresh_tablet(),
  }
}

pub fn Attempt.is_wet(self) -> Bool { @stage is :wet }

// Pins the string to a mark, or with none lets go of it.
pub fn Attempt.hold(edit self, mark: Int?) {
  claim identical(self, Attempt { ..old self, held: @held })
  claim if old @is_wet() {
    @held == if mark is some(at) and 0 <= at < @tablet.marks.size { mark } else { none }
  }

  if not @is_wet() { return }
  @held = if mark is some(at) and 0 <= at < @tablet.marks.size { at } else { none }
}

// Returns why the line was refused, if it was. Either way, the string is let go.
pub fn Attempt.press(edit self, line: Stroke) -> Refusal? {
  claim if old @is_wet() {
    (result is none) == old @tablet.allows(line) and @is_wet() and @held is none
  }

  claim if old @is_wet() and result is none {
    is_pressed(old @tablet, line, @tablet) and @behind() == old @tablet and @ahead() is none
  }

  claim if result is not none { identical(self, Attempt { ..old self, held: none }) }

  if not @is_wet() { return none }
  @held = none
  before = copy @tablet
  @tablet.press(line) catch refusal { return refusal }
  @history.record(before)
  @chosen = after_change(@exercise.goal, @tablet.lines, @chosen)
  none
}

// Stretching the string along a line that's there chooses it, unless a mark is asked for. Anywhere
// else it presses one, and returns why that was refused, if it was.
pub fn Attempt.stretch(edit self, string: Stroke) -> Refusal? {
  claim if old @is_wet() { @is_wet() and @held is none }
  claim if old @is_wet() {
    if not @exercise.goal.wants_mark() and old @tablet.line_along(string) is some(line) {
      result is none and has_chosen(old self, line, self)
    } else if old @tablet.allows(string) {
      result is none
        and is_pressed(old @tablet, string, @tablet)
        and @behind() == old @tablet
        and @ahead() is none
        and keeps_fences(old self, self)
    } else {
      result is not none and identical(self, Attempt { ..old self, held: none })
    }
  }

  if not @exercise.goal.wants_mark() and @tablet.line_along(string) is some(line) {
    @choose(line)
    return none
  }

  @press(string)
}

pub fn Attempt.choose(edit self, line: Stroke) {
  claim if old @is_wet() and not @exercise.goal.wants_mark() and old @tablet.lines.has(line) {
    has_chosen(old self, line, self)
  } else {
    identical(self, old self)
  }

  if not @is_wet() or @exercise.goal.wants_mark() or not @tablet.lines.has(line) { return }
  @held = none
  @chosen = after_choosing(@exercise.goal, @tablet.lines, @chosen, line)
}

// Takes up a whole choice that was made elsewhere, as far as it suits this tablet.
pub fn Attempt.choose_only(edit self, wanted: [Stroke]) {
  claim identical(self, Attempt { ..old self, chosen: @chosen })
  claim if @is_wet() { @chosen == choice_of(@exercise.goal, @tablet.lines, wanted) }

  if @is_wet() { @chosen = choice_of(@exercise.goal, @tablet.lines, wanted) }
}

// Choosing lets go of the string, and leaves the clay and its history alone. A fence that was
// chosen is unchosen, and the other fences stay as they were.
spec fn has_chosen(before: Attempt, line: Stroke, after: Attempt) -> Bool {
  after.held is none
    and after.is_wet()
    and after.tablet == before.tablet
    and identical(after.history, before.history)
    and if before.exercise.goal.wants_fences() {
      every other: Stroke {
        after.chosen.has(other) == (before.chosen.has(other) != (other == line))
      }
    } else {
      after.chosen == [line]
    }
}

// Rubs out the line at this place in the tablet's list, or returns why that was refused. Either
// way, the string is let go.
pub fn Attempt.rub_out(edit self, stray: Int) -> Refusal? {
  require 0 <= stray < @tablet.lines.size
  claim if old @is_wet() { @is_wet() and @held is none }
  claim if old @is_wet() and result is none {
    is_without(old @tablet, stray, old @tablet.lines.size, @tablet)
      and has_no_new_mark(old @tablet, @tablet)
      and follows_fences(old self, self)
      and @behind() == old @tablet
      and @ahead() is none
  }

  claim if result is not none {
    is_needed(@tablet, stray) and identical(self, Attempt { ..old self, held: none })
  }

  if not @is_wet() { return none }
  @held = none
  after = rubbed_out(@tablet, stray, @fresh) catch refusal { return refusal }
  @chosen = after_change(@exercise.goal, after.lines, renamed(@chosen, @tablet, after))
  @history.record(replace(edit @tablet, after))
  none
}

pub fn Attempt.can_undo(self) -> Bool { @is_wet() and @history.can_undo() }
pub fn Attempt.can_redo(self) -> Bool { @is_wet() and @history.can_redo() }

pub fn Attempt.undo(edit self) {
  claim if old @is_wet() and old @behind() is some(earlier) {
    @tablet == earlier
      and @ahead() == old @tablet
      and @is_wet()
      and @held is none
      and follows_fences(old self, self)
  } else {
    identical(self, old self)
  }

  if @can_undo() { @step(:back) }
}

pub fn Attempt.redo(edit self) {
  claim if old @is_wet() and old @ahead() is some(later) {
    @tablet == later
      and @behind() == old @tablet
      and @is_wet()
      and @held is none
      and follows_fences(old self, self)
  } else {
    identical(self, old self)
  }

  if @can_redo() { @step(:forward) }
}

type Direction = back | forward

// Swaps the tablet for its neighbor in the history.
fn Attempt.step(edit self, direction: Direction) {
  proved require @is_wet()

  @held = none
  before = copy @tablet
  match direction {
    :back => @history.undo(edit @tablet)
    :forward => @history.redo(edit @tablet)
  }

  check_same_start(@tablet, @fresh)
  @chosen = after_change(@exercise.goal, @tablet.lines, renamed(@chosen, before, @tablet))
}

// A History keeps its steps private, so no claim can say that they're all this exercise's.
fn check_same_start(clay: Tablet, fresh: Tablet) {
  if clay.givens() != fresh.givens() or clay.banks != fresh.banks {
    panic("the history only has this attempt's own tablets")
  }
}

// The player hands in the held mark if a mark is asked for, and otherwise what's chosen.
pub spec fn Attempt.is_right(self) -> Bool {
  is_solved(@exercise.goal, @tablet, if @exercise.goal is :way(_) { @held } else { none }, @chosen)
}

pub fn Attempt.can_hand_in(self) -> Bool {
  claim if @is_wet() and @is_right() { result }

  @is_wet() and if @exercise.goal.wants_mark() { @held is not none } else { not @chosen.is_empty() }
}

pub fn Attempt.hand_in(edit self) {
  claim if old @can_hand_in() { not @is_wet() } else { identical(self, old self) }
  claim if old @is_wet() { (@stage is :baked(_)) == (old self).is_right() }
  claim if @exercise.goal is :way(_) { @held == old @held }
  claim @tablet == old @tablet and @chosen == old @chosen

  if not @can_hand_in() { return }
  if not @exercise.goal.wants_mark() { @held = none }
  baked = kiln.bake(@exercise, @tablet, @held, chosen: @chosen) catch miss {
    @stage = :failed(miss)
    return
  }

  @stage = :baked(baked)
}

// Undo can bring back wet clay that was flattened by mistake, but never an attempt that failed.
pub fn Attempt.flatten(edit self) {
  claim @is_wet() and @tablet == old @fresh and @tablet.lines.is_empty() and @held is none
  claim @tablet.marks == @exercise.given_marks() and @tablet.banks == @exercise.given_banks()
  claim if not old @is_wet() { @behind() is none and @ahead() is none }
  claim if old @is_wet() and not old @tablet.lines.is_empty() { @behind() == old @tablet }

  if not @is_wet() {
    @history.clear()
  } else if not @tablet.lines.is_empty() {
    @history.record(@tablet)
  }

  @tablet = @fresh
  @stage = :wet
  @held = none
  @chosen = []
}
