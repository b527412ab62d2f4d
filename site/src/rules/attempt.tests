import random
import ../lessons/course
import ./division { Division }

type Mark = Int where -1 <= it <= 8
type Deed = hold(Mark) | press(Mark, Mark) | rub_out(u8) | undo | redo | hand_in | flatten

fn well_with_diagonals() -> Attempt {
  Attempt(course.exercises[0], lines: course.exercises[0].masters_lines())
}

test "undoing a line takes its marks away, and lets go of them" {
  var attempt = well_with_diagonals()
  attempt.hold(4)
  attempt.undo()
  expect (attempt.tablet.marks.size, attempt.held) == (4, none)
  attempt.redo()
  expect attempt.tablet.marks.size == 5
}

test "undo brings back wet clay that was flattened, but not a failed attempt" {
  var attempt = well_with_diagonals()
  attempt.flatten()
  attempt.undo()
  expect attempt.tablet.lines.size == 2
  attempt.hold(1)
  attempt.hand_in()
  expect attempt.stage == :failed(:not_the_center)
  attempt.flatten()
  expect not attempt.can_undo() and not attempt.can_redo()
}

test "a damaged draft is kept as far as it's sound" {
  lines = [Stroke { from: 0, to: 2 }, Stroke { from: 1, to: 40 }, Stroke { from: 1, to: 3 }]
  expect Attempt(course.exercises[0], lines: lines).tablet.lines == lines[..1]
}

test "whatever is done, the tablet is just what its lines would make" (deeds: List<Deed>) {
  exercise = course.exercises[2]
  var attempt = Attempt(exercise)
  for deed in deeds {
    perform(edit attempt, deed)
    expect attempt.tablet == exercise.replay(attempt.tablet.lines)
    if attempt.held is some(mark) { expect 0 <= mark < attempt.tablet.marks.size }
  }
}

// A lucky deed presses the master's next line or holds his mark, so that some runs end well.
type Move = deed(Deed) | lucky

test "an attempt agrees with a plain list of the versions of its lines" (
  moves: List<Move>,
  wants_line: Bool,
) {
  exercise = course.exercises[if wants_line { 1 } else { 0 }]
  var attempt = Attempt(exercise)
  var versions: List<List<Stroke>> = [[]], now = 0, is_judged = false
  for move in moves {
    lines = copy versions[now]
    next = exercise.masters_lines().first_where(line => not lines.has(line))
    deed = match (move, next) {
      (:deed(chosen), _) => chosen
      (:lucky, some(line)) => :press(line.from, line.to)
      (:lucky, none) => if wants_line or attempt.held == 4 { Deed.hand_in } else { :hold(4) }
    }

    var made: List<Stroke>? = none
    match deed {
      :flatten if is_judged => (versions, now, is_judged) = ([[]], 0, false)
      _ if is_judged => {}
      :flatten => if not lines.is_empty() { made = [] }
      :press(from, to) => if can_replay(exercise, lines + [Stroke { from, to }]) {
        made = lines + [Stroke { from, to }]
      }
      // Which lines can go, and what's left, is checked in rubbing.tests.
      :rub_out(at) => if not lines.is_empty() { made = without(exercise, lines, at % lines.size) }
      :undo => now = max(now - 1, 0)
      :redo => now = min(now + 1, versions.size - 1)
      :hand_in => is_judged = if wants_line {
        not lines.is_empty()
      } else {
        attempt.held is not none
      }
      :hold(_) => {}
    }

    if made is some(version) {
      versions = versions[..now + 1] + [version]
      now += 1
    }

    perform(edit attempt, deed)
    expect (attempt.tablet.lines, attempt.is_wet()) == (versions[now], not is_judged)
    expect attempt.can_undo() == (not is_judged and now > 0)
    expect attempt.can_redo() == (not is_judged and now < versions.size - 1)
    if attempt.stage is :baked(baked) { expect baked.tablet == exercise.replay(versions[now]) }
  }
}

fn can_replay(exercise: Exercise, lines: [Stroke]) -> Bool {
  _ = exercise.replay(lines) catch _ { return false }
  true
}

fn without(exercise: Exercise, lines: [Stroke], stray: Int) -> List<Stroke>? {
  left = rubbed_out(exercise.replay(lines), stray, exercise.fresh_tablet()) catch _ { return none }
  left.lines
}

fn perform(edit attempt: Attempt, deed: Deed) {
  match deed {
    :hold(mark) => attempt.hold(mark)
    :press(from, to) => _ = attempt.press(Stroke { from, to })
    :rub_out(at) => if not attempt.tablet.lines.is_empty() {
      _ = attempt.rub_out(at % attempt.tablet.lines.size)
    }
    :undo => attempt.undo()
    :redo => attempt.redo()
    :hand_in => attempt.hand_in()
    :flatten => attempt.flatten()
  }
}

// Only its two diagonals divide The Well's field in four.
fn quarters() -> Exercise {
  well = course.exercises[0]
  Exercise { ..well, goal: :division(Division { field: well.field, heirs: 4 }) }
}

test "the fences that are judged and shelved agree with a plain set of those that were chosen" {
  var rng = random.new(1), attempt = Attempt(quarters()), ticked = Set<Stroke>(), baked_count = 0
  diagonals = Set.of([Stroke { from: 0, to: 2 }, Stroke { from: 1, to: 3 }])
  for _ in 0..3000 {
    (from, to) = [(0, 2), (1, 3), (0, 1)][rng.below(3)]
    (line, deed) = (Stroke { from, to }, rng.below(12))
    if deed < 8 and attempt.is_wet() and attempt.tablet.lines.has(line) {
      if ticked.has(line) { _ = ticked.swap_remove(line) } else { ticked.add(line) }
    }

    match deed {
      0..=3 => _ = attempt.stretch(line)
      4..=7 => attempt.choose(line)
      else => perform(edit attempt, [Deed.undo, :redo, :hand_in, :flatten][deed - 8])
    }

    ticked.retain(it => attempt.tablet.lines.has(it))
    expect Set.of(attempt.chosen) == ticked and attempt.chosen.size == ticked.size
    if not attempt.is_wet() { expect (attempt.stage is :baked(_)) == (ticked == diagonals) }
    if attempt.stage is :baked(baked) {
      var shelf = kiln.Shelf {}
      shelf.keep(baked)
      expect shelf.find(quarters())?.chosen == attempt.chosen
      baked_count += 1
    }
  }

  expect baked_count > 0
}

test "a refused rubbing out only lets go of the string" {
  heirs = course.exercises[1]
  before = Attempt(heirs, lines: heirs.masters_lines())
  var attempt = copy before
  attempt.hold(0)
  expect attempt.rub_out(0) is some(:needed(_, _)) and attempt == before
}

test "a fence keeps its choice through rubbing out, Undo and Redo, whatever it's called" {
  expect List.filled_by(30, seed => renamings_in_session(seed)).sum() > 0
}

// AC, BD, EF, CE, DE, HI, KF, AM and AO. EF is a stray, whose marks shift the later letters.
const sluice_ends = [(0, 2), (1, 3), (4, 5), (2, 4), (3, 4), (7, 8), (10, 5), (0, 12), (0, 14)]

// Compares random moves on The Sluice with a model, which numbers each line as it's pressed and
// never looks at where it lies. Returns how often rubbing out renamed a chosen fence.
fn renamings_in_session(seed: Int) -> Int {
  lines = sluice_ends.map(((from, to)) => Stroke { from, to })
  var rng = random.new(seed), attempt = Attempt(course.exercises[19], lines: lines), renamed = 0
  var versions = List.filled_by(lines.size + 1, count => List.filled_by(count, at => at))
  var now = lines.size, ticked = Set<Int>()
  for new_number in 100..130 {
    (numbers, before) = (copy versions[now], copy attempt)
    at = rng.below(max(numbers.size, 1))
    var made: List<Int>? = none
    match rng.below(10) {
      0 => {
        line = Stroke { from: rng.below(5), to: rng.below(before.tablet.marks.size) }
        if attempt.press(line) is none { made = numbers + [new_number] }
      }
      1 => (attempt, now) = (after(attempt, :undo), max(now - 1, 0))
      2 => (attempt, now) = (after(attempt, :redo), min(now + 1, versions.size - 1))
      _ if numbers.is_empty() => {}
      3..=5 => if attempt.rub_out(at) is none {
        made = numbers[..at] + numbers[at + 1..]
        expect after(attempt, :undo).tablet == before.tablet
        if not attempt.chosen.all(fence => before.chosen.has(fence)) { renamed += 1 }
      }
      else => {
        attempt.choose(before.tablet.lines[at])
        number = numbers[at]
        if ticked.has(number) { _ = ticked.swap_remove(number) } else { ticked.add(number) }
      }
    }

    if made is some(version) { (versions, now) = (versions[..now + 1] + [version], now + 1) }
    ticked.retain(number => versions[now].has(number))
    expect attempt.tablet.lines.map(line => attempt.chosen.has(line))
      == versions[now].map(number => ticked.has(number))
  }

  renamed
}

fn after(take attempt: Attempt, deed: Deed) -> Attempt {
  perform(edit attempt, deed)
  attempt
}
