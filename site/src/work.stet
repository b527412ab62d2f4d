// The work in hand: which exercise is open, and everything that the player can do to it.
import router
import ./lessons/course
import ./picture/sketch
import ./picture/thumb { smear_time }
import ./rules/attempt { Attempt }
import ./rules/exercise { Exercise, mark_name }
import ./rules/master { masters_attempt }
import ./rules/tablet { Refusal, Stroke, Tablet }
import ./saved
import ./saved/drafts
import ./saved/shelf
import ./sound

// This is chosen once, so that baking a tablet doesn't whisk it away.
var opening = shelf.first_unbaked() else course.exercises[0]
live addressed = course.find(router.query("tablet") else "") else @opening

pub var attempt = saved.resume(@addressed)
pub live exercise = @attempt.exercise

// Why the last move was refused, if it was.
pub var refusal: Refusal? = none

// Whether the page is asking which line to rub out.
pub var is_asking = false

// The tablet that the thumb is flattening.
pub var smeared: Tablet? = none

// How many of the master's lines are showing, while the player watches him.
pub var watched: Int? = none

// A letter acts at once, though a digit may yet make it the name of another mark, such as A2. This
// is what it takes to go back.
data TypedLetter { letter: Text, before: Attempt, refusal_before: Refusal?, after: Attempt }

var typed: TypedLetter? = none

pub live is_watching = @watched is not none
pub live shown = if @watched is some(count) { masters_attempt(@exercise, count) } else { @attempt }

// A tablet that the page shows as baked is on the shelf, or a shorter one is. That takes it that
// nobody clears the browser's storage while the page is open.
tested claim if @attempt.stage is :baked(made) {
  shelf.baked.get(@exercise.id) is some(shelved) and shelved.line_count() <= made.line_count()
}

// ## Moves
// A move is whatever calls `begin_move`. One that changes the clay or the choice then saves it.

// A refusal or the question lasts only until the next move.
fn begin_move() {
  @refusal = none
  @is_asking = false
}

// The first touch pins the string, and the second stretches it or lets go.
pub fn touch(mark: Int) {
  if @is_watching { return }
  from = @attempt.held else return pin(mark)
  if from == mark { let_go() } else { stretch(Stroke { from, to: mark }) }
}

fn pin(mark: Int) {
  begin_move()
  @attempt.hold(mark)
}

pub fn let_go() {
  begin_move()
  @attempt.hold(none)
}

// The focus may be in the question, which is about to go.
pub fn escape() {
  if @is_asking { Window.focus("rub-out") }
  let_go()
}

pub fn type_letter(letter: Str) {
  (before, refusal_before) = (copy @attempt, copy @refusal)
  touch_named(letter)
  @typed = TypedLetter { letter, before, refusal_before, after: @attempt }
}

// Takes back all that the letter did, and touches the mark that has the longer name.
pub fn type_digit(digit: Str) {
  last = @typed.take() else return
  if @is_watching or @attempt != last.after { return }
  begin_move()
  @attempt = last.before
  @refusal = last.refusal_before
  if @attempt.tablet != last.after.tablet or @attempt.chosen != last.after.chosen {
    saved.save(@attempt)
  }

  touch_named(last.letter + digit)
}

fn touch_named(name: Str) {
  for mark in 0..@attempt.tablet.marks.size {
    if mark_name(mark) == name { return touch(mark) }
  }
}

pub fn stretch(line: Stroke) {
  if not @attempt.is_wet() { return }
  begin_move()
  @refusal = @attempt.stretch(line)
  if @refusal is not none { return }
  saved.save(@attempt)
  string = sketch.between(@attempt.tablet, line)
  sound.twang(string.from.distance(string.to))
}

pub fn choose(line: Stroke) {
  begin_move()
  @attempt.choose(line)
  saved.save(@attempt)
}

pub fn rub_out(stray: Int) {
  begin_move()
  Window.focus("rub-out")
  @refusal = @attempt.rub_out(stray)
  if @refusal is none { saved.save(@attempt) } else { Window.scroll_into_view("prompt") }
}

pub fn undo() {
  if not @attempt.can_undo() { return }
  begin_move()
  @attempt.undo()
  saved.save(@attempt)
}

pub fn redo() {
  if not @attempt.can_redo() { return }
  begin_move()
  @attempt.redo()
  saved.save(@attempt)
}

pub fn hand_in() {
  if not @attempt.can_hand_in() { return }
  begin_move()
  @attempt.hand_in()
  saved.save(@attempt)
  Window.focus("verdict")
  if @attempt.stage is :baked(_) { sound.praise() } else { sound.frown() }
}

pub fn start_again() {
  begin_move()
  @attempt.flatten()
  saved.save(@attempt)
}

pub action flatten() {
  restart if running

  @smeared = @attempt.tablet
  start_again()
  await sleep(smear_time)
  @smeared = none
}

pub fn watch(line_count: Int) {
  if not @is_watching { Window.focus("replay") }
  let_go()
  @watched = line_count.clamp(1, @exercise.target())
}

// Turning to another exercise changes the address.
task follow_address {
  restart on @addressed.id

  if @addressed.id == @exercise.id { return }
  begin_move()
  @attempt = saved.catch_up(@addressed)
  @smeared = none
  @watched = none
}

// An exercise has one wet tablet, however many tabs it's open in, so this follows their moves.
task follow_other_tabs {
  run while drafts.is_behind(@exercise)

  begin_move()

  // Choosing isn't a step for Undo, so another tab's choice doesn't cost this one its steps.
  latest = saved.catch_up(@exercise)
  if latest.is_wet() and @attempt.is_wet() and latest.tablet == @attempt.tablet {
    @attempt.choose_only(latest.chosen)
  } else {
    @attempt = latest
  }
}

// ## Not moves
// None of these saves, and only the question's own button ends the question.

// This may be half of a double click that zooms. So it lets go of the string as `let_go` does, and
// ends a refusal, but the question stays.
pub fn touch_clay() {
  @refusal = none
  @attempt.hold(none)
}

// Asking ends a refusal, and leaves the string pinned.
pub fn toggle_question() {
  @refusal = none
  @is_asking = not @is_asking
  if not @is_asking { return }

  // The focus alone would scroll a phone further, and take the tablet off the screen.
  Window.scroll_into_view("question")
  Window.focus("question")
}

pub fn stop_watching() {
  @watched = none
  Window.focus("watch")
}
