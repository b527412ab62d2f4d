// One try at an exercise, from fresh clay until it's baked or flattened.
import extra/undo
import ./exercise { Exercise }
import ./goal { Goal, Miss }
import ./kiln { Baked }
import ./tablet { Refusal, Stroke, Tablet }

// A tablet can be changed only while it's wet. Once it's been judged, all that's left to do is to
// start again.
pub type Stage = wet | failed(Miss) | baked(Baked)

pub type Attempt {
  pub readonly goal: Goal,
  pub readonly tablet: Tablet,
  pub readonly stage: Stage = :wet,
  // The mark that one end of the string is pinned to, which is also the mark to hand in.
  pub readonly held: Int? = none,
  fresh: Tablet,
  history: undo.History<Tablet> = undo.History<Tablet>.new(),
}
  claim @fresh.lines.is_empty()

// Goes on from some earlier lines, as far as the first that can't be pressed.
pub fn Attempt.new(exercise: Exercise, lines: [Stroke] = []) -> Attempt {
  fresh = exercise.fresh_tablet()
  var attempt = Attempt { goal: exercise.goal, tablet: fresh, fresh }
  for line in lines {
    if attempt.press(line) is not none { break }
  }

  attempt
}

pub fn Attempt.already_baked(exercise: Exercise, baked: Baked) -> Attempt {
  Attempt {
    goal: exercise.goal,
    tablet: baked.tablet,
    stage: :baked(baked),
    held: baked.mark,
    fresh: exercise.fresh_tablet(),
  }
}

pub fn Attempt.is_wet(self) -> Bool { @stage is :wet }

// Pins the string to a mark, or with none lets go of it.
pub fn Attempt.hold(edit self, mark: Int?) {
  claim if not old @is_wet() { identical(self, old self) }

  if not @is_wet() { return }
  @held = if mark is some(at) and 0 <= at < @tablet.marks.size { at } else { none }
}

// Returns why the line was refused, if it was. Either way, the string is let go.
pub fn Attempt.press(edit self, line: Stroke) -> Refusal? {
  claim if not old @is_wet() { identical(self, old self) }

  if not @is_wet() { return none }
  @held = none
  before = copy @tablet
  @tablet.press(line) catch refusal { return refusal }
  @history.record(before)
  none
}

pub fn Attempt.can_undo(self) -> Bool { @is_wet() and @history.can_undo() }
pub fn Attempt.can_redo(self) -> Bool { @is_wet() and @history.can_redo() }

pub fn Attempt.undo(edit self) {
  claim if not old @is_wet() { identical(self, old self) }

  if not @can_undo() { return }
  @held = none
  @history.undo(edit @tablet)
}

pub fn Attempt.redo(edit self) {
  claim if not old @is_wet() { identical(self, old self) }

  if not @can_redo() { return }
  @held = none
  @history.redo(edit @tablet)
}

pub fn Attempt.can_hand_in(self) -> Bool {
  @is_wet() and if @goal.wants_mark() { @held is not none } else { not @tablet.lines.is_empty() }
}

pub fn Attempt.hand_in(edit self) {
  claim if old @can_hand_in() { not @is_wet() } else { identical(self, old self) }
  claim if old @can_hand_in() {
    (@stage is :baked(_)) == kiln.is_solved(@goal, @tablet, @held)
  }

  claim @tablet == old @tablet

  if not @can_hand_in() { return }
  if not @goal.wants_mark() { @held = none }
  baked = kiln.bake(@goal, @tablet, @held) catch miss {
    @stage = :failed(miss)
    return
  }

  @stage = :baked(baked)
}

// Undo can bring back wet clay that was flattened by mistake, but never an attempt that failed.
pub fn Attempt.flatten(edit self) {
  claim @is_wet() and @tablet == old @fresh and @tablet.lines.is_empty() and @held is none

  if not @is_wet() {
    @history.clear()
  } else if not @tablet.lines.is_empty() {
    @history.record(@tablet)
  }

  @tablet = @fresh
  @stage = :wet
  @held = none
}
