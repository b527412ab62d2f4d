// The clay, and the only way to change it: pressing a line through two of its marks.
import big { Integer }
import json { Json }
import ./point { Point, are_in_line, coincide, crossing, have_same_slope, side, spread }

pub const width = 24
pub const height = 18

// A fraction can double its digits with each line, so the clay takes only so many.
pub const max_lines = 16

// Two marks, by their places in the tablet's list.
pub data Stroke { from: Int, to: Int }
Stroke is Json

// Why a line can't be pressed, or can't be rubbed out.
pub type Refusal =
  | no_such_mark
  | same_mark
  | already_pressed
  | clay_is_full
  | needed(line: Stroke, later: Stroke)

// A bank is an edge that the exercise gives, and stops at its two marks. A line is pressed by the
// player, and runs right across the clay.
pub type Tablet {
  pub readonly marks: List<Point>,
  pub readonly banks: List<Stroke>,
  pub readonly lines: List<Stroke>,
  given_count: Size,
}
  claim are_distinct(@marks)
  claim every bank in @banks { joins_two(bank, @marks.size) }
  claim every line in @lines { joins_two(line, @marks.size) }
  claim @lines.size <= max_lines

  // Every line was allowed when it was pressed, and the marks are just what those lines made.
  claim @given_count <= @marks.size
  claim marks_made(@marks[..@given_count], @banks, @lines) == @marks

  // However many lines came after it, each is unlike the earlier ones and has its crossings marked.
  claim every at in 0..@lines.size { stays_pressed(@marks, @banks, @lines[..at], @lines[at]) }

spec fn stays_pressed(marks: [Point], banks: [Stroke], earlier: [Stroke], line: Stroke) -> Bool {
  (every other in earlier {
    not (is_on(marks, other, marks[line.from]) and is_on(marks, other, marks[line.to]))
      and has_crossing(marks, line, other)
  })
    and every bank in banks {
      if reaches(marks, bank, line) { has_crossing(marks, line, bank) }
    }
}

spec fn has_crossing(marks: [Point], line: Stroke, groove: Stroke) -> Bool {
  every spot: Point {
    if meet_at(marks, line, groove, spot) { is_marked(marks, spot) }
  }
}

proof fn more_marks_do_no_harm(
  before: [Point],
  marks: [Point],
  banks: [Stroke],
  earlier: [Stroke],
  line: Stroke,
) {
  require extends(marks, before)
    and is_sound(before, banks, earlier)
    and joins_two(line, before.size)
  require stays_pressed(before, banks, earlier, line)
  claim stays_pressed(marks, banks, earlier, line)

  prove every spot: Point {
    if is_marked(before, spot) { is_marked(marks, spot) }
  }
}

// The marks that were there before any line.
pub fn Tablet.givens(self) -> [Point] { @marks[..@given_count] }

// The marks that come of pressing these lines in turn, or none if any of them isn't allowed.
pub spec fn marks_made(givens: [Point], banks: [Stroke], lines: [Stroke]) -> [Point]? {
  line = lines.last() else return givens
  earlier = lines[..lines.size - 1]
  marks = try marks_made(givens, banks, earlier)
  if not is_sound(marks, banks, earlier) or not can_press(marks, earlier, line) { return none }
  marks_after(marks, banks, earlier, line)
}

spec fn is_sound(marks: [Point], banks: [Stroke], lines: [Stroke]) -> Bool {
  marks.size <= Size.max_items()
    and are_distinct(marks)
    and (every bank in banks { joins_two(bank, marks.size) })
    and every line in lines { joins_two(line, marks.size) }
}

// One line that isn't allowed spoils the whole construction.
pub proof fn needs_every_line(givens: [Point], banks: [Stroke], lines: [Stroke], count: Int) {
  require 0 <= count <= lines.size
  claim if marks_made(givens, banks, lines[..count]) is none {
    marks_made(givens, banks, lines) is none
  }

  if count < lines.size {
    needs_every_line(givens, banks, lines[..lines.size - 1], count)
  }
}

pub spec fn are_distinct(marks: [Point]) -> Bool {
  every later in 0..marks.size {
    every earlier in 0..later { not coincide(marks[earlier], marks[later]) }
  }
}

pub fn joins_two(stroke: Stroke, mark_count: Int) -> Bool {
  0 <= stroke.from < mark_count and 0 <= stroke.to < mark_count and stroke.from != stroke.to
}

// Returns none if two marks are in one place, or a bank doesn't join two of them.
pub fn Tablet.with_givens(givens: [Point], banks: [Stroke]) -> Tablet? {
  claim (result is not none)
    == (are_distinct(givens) and every bank in banks { joins_two(bank, givens.size) })
  claim if result is some(tablet) {
    tablet.marks == givens
      and tablet.banks == banks
      and tablet.lines.is_empty()
      and tablet.givens() == givens
  }

  var marks = List<Point>()
  for given in givens {
    if marks.any(mark => mark.is_at(given)) { return none }
    marks.push(given)
  }

  if not banks.all(bank => joins_two(bank, marks.size)) { return none }
  Tablet { marks, banks, lines: [], given_count: givens.size }
}

// Why the line can't be pressed, or none if it can.
pub fn Tablet.refusal(self, line: Stroke) -> Refusal? {
  claim (result is none) == @allows(line)

  if not (0 <= line.from < @marks.size and 0 <= line.to < @marks.size) { return :no_such_mark }
  if line.from == line.to { return :same_mark }
  if @line_along(line) is not none { return :already_pressed }
  if @lines.size == max_lines { return :clay_is_full }
  none
}

// The line that's already pressed through both of the string's marks, if they're two and there's
// one.
pub fn Tablet.line_along(self, string: Stroke) -> Stroke? {
  claim if result is some(line) { @lines.has(line) and @runs_along(line, string) }
  claim (result is none) == every line in @lines { not @runs_along(line, string) }

  if not joins_two(string, @marks.size) { return none }
  @lines.first_where(line => @passes(line, string.from) and @passes(line, string.to))
}

spec fn Tablet.runs_along(self, line: Stroke, string: Stroke) -> Bool {
  joins_two(string, @marks.size)
    and is_on(@marks, line, @marks[string.from])
    and is_on(@marks, line, @marks[string.to])
}

pub spec fn Tablet.allows(self, line: Stroke) -> Bool { can_press(@marks, @lines, line) }

spec fn can_press(marks: [Point], lines: [Stroke], line: Stroke) -> Bool {
  0 <= line.from < marks.size
    and 0 <= line.to < marks.size
    and line.from != line.to
    and lines.size < max_lines
    and every other in lines {
      not (is_on(marks, other, marks[line.from]) and is_on(marks, other, marks[line.to]))
    }
}

pub fn Tablet.passes(self, line: Stroke, mark: Int) -> Bool {
  require joins_two(line, @marks.size) and 0 <= mark < @marks.size
  claim result == is_on(@marks, line, @marks[mark])

  side(@marks[line.from], @marks[line.to], @marks[mark]).is_zero()
}

// The second tablet's line lies just where the first's does, whatever marks they're named by.
pub fn is_same_line(first: Tablet, line: Stroke, second: Tablet, other: Stroke) -> Bool {
  require first.lines.has(line) and second.lines.has(other)
  claim result == lies_along(first, line, second, other)

  (a, b) = (first.marks[line.from], first.marks[line.to])
  side(a, b, second.marks[other.from]).is_zero() and side(a, b, second.marks[other.to]).is_zero()
}

pub spec fn lies_along(first: Tablet, line: Stroke, second: Tablet, other: Stroke) -> Bool {
  is_on(first.marks, line, second.marks[other.from])
    and is_on(first.marks, line, second.marks[other.to])
}

pub spec fn is_pressed(before: Tablet, line: Stroke, after: Tablet) -> Bool {
  before.allows(line)
    and after.lines == before.lines + [line]
    and after.banks == before.banks
    and after.givens() == before.givens()
    // The line goes through two different points that were marked before it, and no mark moves.
    and not coincide(before.marks[line.from], before.marks[line.to])
    and extends(after.marks, before.marks)
    // Every crossing gets a mark, and nothing else does.
    and (every spot: Point {
      if is_crossing(before, line, spot) { is_marked(after.marks, spot) }
    })
    and every added in before.marks.size..after.marks.size {
      is_crossing(before, line, after.marks[added])
    }
}

pub fn Tablet.press(edit self, line: Stroke) {
  claim succeeds == (old self).allows(line)
  claim if fails { identical(self, old self) } else { is_pressed(old self, line, self) }

  if @refusal(line) is some(refusal) { fail refusal }
  spec before = self
  @marks = marks_after(@marks, @banks, @lines, line)
  prove every at in 0..@lines.size { stays_pressed(@marks, @banks, @lines[..at], @lines[at]) } by {
    more_marks_do_no_harm(before.marks, @marks, @banks, @lines[..at], @lines[at])
  }

  prove stays_pressed(@marks, @banks, @lines, line)
  @lines.push(line)
}

// The tablet's own claim calls this too, so the same lines always make the very same marks.
fn marks_after(marks: [Point], banks: [Stroke], lines: [Stroke], line: Stroke) -> List<Point> {
  proved require is_sound(marks, banks, lines) and joins_two(line, marks.size)

  with_crossings(marks, line, grooves_reaching(marks, banks, lines, line))
}

// The banks that reach the line, and all of the other lines.
fn grooves_reaching(
  marks: [Point],
  banks: [Stroke],
  lines: [Stroke],
  line: Stroke,
) -> List<Stroke> {
  proved require is_sound(marks, banks, lines) and joins_two(line, marks.size)
  claim every groove in result {
    lines.has(groove) or (banks.has(groove) and reaches(marks, groove, line))
  }

  claim every other in lines { result.has(other) }
  claim every bank in banks {
    if reaches(marks, bank, line) { result.has(bank) }
  }

  (a, b) = (marks[line.from], marks[line.to])
  banks.filter(bank => straddles(marks[bank.from], marks[bank.to], a, b)) + lines
}

fn straddles(from: Point, to: Point, a: Point, b: Point) -> Bool {
  claim result == (spread(a, b, from) * spread(a, b, to) <= 0)

  side(a, b, from).mul(side(a, b, to)).sign() <= 0
}

fn with_crossings(before: [Point], line: Stroke, grooves: [Stroke]) -> List<Point> {
  proved require are_distinct(before) and joins_two(line, before.size)
  proved require every groove in grooves { joins_two(groove, before.size) }
  claim are_distinct(result) and extends(result, before)
  claim has_all_crossings(result, before, line, grooves)
  claim adds_only_crossings(result, before, line, grooves)

  var marks: List<Point> = before
  for groove in grooves {
    spot = crossing_on_clay(before, line, groove) else continue
    add_mark(edit marks, spot)
  }

  marks
}

fn add_mark(edit marks: List<Point>, spot: Point) {
  proved require are_distinct(marks)
  claim are_distinct(marks)
  claim marks == old marks or marks == old marks + [spot]
  claim every same: Point {
    if coincide(spot, same) { is_marked(marks, same) }
  }

  if marks.first_where(mark => mark.is_at(spot)) is some(mark) {
    prove every same: Point {
      if coincide(spot, same) { coincide(mark, same) }
    } by {
      point.coincide_in_turn(mark, spot, same)
    }
  } else {
    marks.push(spot)
  }
}

fn crossing_on_clay(marks: [Point], line: Stroke, groove: Stroke) -> Point? {
  proved require joins_two(line, marks.size) and joins_two(groove, marks.size)
  claim if result is some(spot) { meet_at(marks, line, groove, spot) }
  claim every spot: Point {
    if meet_at(marks, line, groove, spot) { result is some(found) and coincide(found, spot) }
  }

  (a, b, c, d) = (marks[line.from], marks[line.to], marks[groove.from], marks[groove.to])
  found = try crossing(a, b, c, d)
  prove every spot: Point {
    if meet_at(marks, line, groove, spot) { coincide(found, spot) and is_within_edges(found) }
  } by {
    point.lines_cross_once(a, b, c, d, found, spot)
    stays_within_edges(found, spot)
  }

  if is_on_clay(found) { found } else { none }
}

proof fn stays_within_edges(found: Point, spot: Point) {
  require coincide(found, spot) and is_within_edges(spot)
  claim is_within_edges(found)
}

fn is_on_clay(spot: Point) -> Bool {
  claim result == is_within_edges(spot)

  is_from_zero_to(spot.x, spot.w.mul_int(width)) and is_from_zero_to(spot.y, spot.w.mul_int(height))
}

fn is_from_zero_to(number: Integer, most: Integer) -> Bool {
  number.compare(Integer.from_int(0)) >= 0 and number.compare(most) <= 0
}

spec fn is_within_edges(spot: Point) -> Bool {
  0 <= spot.x.value() <= width * spot.w.value() and 0 <= spot.y.value() <= height * spot.w.value()
}

pub spec fn is_on(marks: [Point], stroke: Stroke, spot: Point) -> Bool {
  are_in_line(marks[stroke.from], marks[stroke.to], spot)
}

// The bank's ends aren't both to one side of the line.
pub spec fn reaches(marks: [Point], bank: Stroke, line: Stroke) -> Bool {
  (a, b) = (marks[line.from], marks[line.to])
  spread(a, b, marks[bank.from]) * spread(a, b, marks[bank.to]) <= 0
}

pub spec fn meet_at(marks: [Point], line: Stroke, groove: Stroke, spot: Point) -> Bool {
  is_on(marks, line, spot)
    and is_on(marks, groove, spot)
    and is_within_edges(spot)
    and not have_same_slope(marks[line.from], marks[line.to], marks[groove.from], marks[groove.to])
}

pub spec fn is_crossing(tablet: Tablet, line: Stroke, spot: Point) -> Bool {
  marks = tablet.marks
  (any other in tablet.lines { meet_at(marks, line, other, spot) }) or any bank in tablet.banks {
    reaches(marks, bank, line) and meet_at(marks, line, bank, spot)
  }
}

pub spec fn is_marked(marks: [Point], spot: Point) -> Bool {
  any mark in marks { coincide(mark, spot) }
}

spec fn extends(marks: [Point], before: [Point]) -> Bool {
  marks.size >= before.size and marks[..before.size] == before
}

spec fn has_all_crossings(
  marks: [Point],
  before: [Point],
  line: Stroke,
  grooves: [Stroke],
) -> Bool {
  every groove in grooves {
    every spot: Point {
      if meet_at(before, line, groove, spot) { is_marked(marks, spot) }
    }
  }
}

spec fn adds_only_crossings(
  marks: [Point],
  before: [Point],
  line: Stroke,
  grooves: [Stroke],
) -> Bool {
  every added in before.size..marks.size {
    any groove in grooves { meet_at(before, line, groove, marks[added]) }
  }
}
