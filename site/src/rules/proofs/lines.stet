// Why a line that's pressed again, through any two of its points, makes no mark that it hadn't.
import ../point { Point, are_in_line, coincide, have_same_slope, rise, run, spread }
import ../tablet {
  Stroke, Tablet, is_crossing, is_marked, is_on, joins_two, lies_along, meet_at, reaches,
}

// The points c and d are two, and are both on the line through a and b.
spec fn is_one_line(a: Point, b: Point, c: Point, d: Point) -> Bool {
  not coincide(a, b) and not coincide(c, d) and are_in_line(a, b, c) and are_in_line(a, b, d)
}

// Measuring from other points of a line only scales how far anything is from it.
proof fn spreads_in_proportion(a: Point, b: Point, c: Point, d: Point, p: Point) {
  require are_in_line(a, b, c) and are_in_line(a, b, d)
  claim spread(c, d, p) * run(a, b) == spread(a, b, p) * run(c, d)
  claim spread(c, d, p) * rise(a, b) == spread(a, b, p) * rise(c, d)

  prove spread(c, d, p) * run(a, b)
    == spread(a, b, c) * run(d, p) + spread(a, b, d) * run(p, c) + spread(a, b, p) * run(c, d)
  prove spread(c, d, p) * rise(a, b)
    == spread(a, b, c) * rise(d, p) + spread(a, b, d) * rise(p, c) + spread(a, b, p) * rise(c, d)
}

pub proof fn has_same_points(a: Point, b: Point, c: Point, d: Point, p: Point) {
  require is_one_line(a, b, c, d)
  claim are_in_line(a, b, p) == are_in_line(c, d, p)

  spreads_in_proportion(a, b, c, d, p)
}

proof fn parts_same_points(a: Point, b: Point, c: Point, d: Point, p: Point, q: Point) {
  require is_one_line(a, b, c, d) and spread(c, d, p) * spread(c, d, q) <= 0
  claim spread(a, b, p) * spread(a, b, q) <= 0

  spreads_in_proportion(a, b, c, d, p)
  spreads_in_proportion(a, b, c, d, q)
  (from, to) = if run(c, d) != 0 { (run(a, b), run(c, d)) } else { (rise(a, b), rise(c, d)) }
  signs_still_differ(spread(c, d, p), spread(c, d, q), spread(a, b, p), spread(a, b, q), from, to)
}

proof fn signs_still_differ(p: Int, q: Int, scaled_p: Int, scaled_q: Int, top: Int, bottom: Int) {
  require p * q <= 0 and bottom != 0
  require p * top == scaled_p * bottom and q * top == scaled_q * bottom
  claim scaled_p * scaled_q <= 0
}

proof fn has_same_parallels(a: Point, b: Point, c: Point, d: Point, p: Point, q: Point) {
  require is_one_line(a, b, c, d) and have_same_slope(a, b, p, q)
  claim have_same_slope(c, d, p, q)

  prove run(a, b) * rise(c, d) - run(c, d) * rise(a, b)
    == spread(a, b, d) * c.w.value() - spread(a, b, c) * d.w.value()

  slopes_in_turn(run(a, b), rise(a, b), run(c, d), rise(c, d), run(p, q), rise(p, q))
}

proof fn slopes_in_turn(x: Int, y: Int, x1: Int, y1: Int, x2: Int, y2: Int) {
  require (x != 0 or y != 0) and x * y1 == x1 * y and x * y2 == x2 * y
  claim x1 * y2 == x2 * y1
}

// The string lies along the tablet's line at this place, on other clay with the same banks, whose
// lines all lie along earlier ones.
pub spec fn is_pressing_again(tablet: Tablet, at: Int, clay: Tablet, string: Stroke) -> Bool {
  0 <= at < tablet.lines.size
    and clay.givens() == tablet.givens()
    and clay.banks == tablet.banks
    and (every bank in tablet.banks { joins_two(bank, tablet.givens().size) })
    and joins_two(string, clay.marks.size)
    and lies_along(tablet, tablet.lines[at], clay, string)
    and every other in clay.lines {
      any earlier in tablet.lines[..at] { lies_along(tablet, earlier, clay, other) }
    }
}

pub proof fn is_a_new_line(tablet: Tablet, at: Int, clay: Tablet, string: Stroke, other: Stroke) {
  require is_pressing_again(tablet, at, clay, string) and clay.lines.has(other)
  claim not lies_along(clay, other, clay, string)

  line = tablet.lines[at]
  (a, b) = (tablet.marks[line.from], tablet.marks[line.to])
  (c, d) = (clay.marks[string.from], clay.marks[string.to])
  (e, f) = (clay.marks[other.from], clay.marks[other.to])
  if lies_along(clay, other, clay, string)
      and tablet.lines[..at].first_where(it => lies_along(tablet, it, clay, other))
        is some(earlier) {
    (g, h) = (tablet.marks[earlier.from], tablet.marks[earlier.to])

    // Both of the string's ends would be on the earlier line, and so would both of this line's.
    has_same_points(g, h, e, f, c)
    has_same_points(g, h, e, f, d)
    has_same_points(a, b, c, d, a)
    has_same_points(a, b, c, d, b)
    has_same_points(g, h, c, d, a)
    has_same_points(g, h, c, d, b)
  }
}

pub proof fn makes_no_new_mark(tablet: Tablet, at: Int, clay: Tablet, string: Stroke, spot: Point) {
  require is_pressing_again(tablet, at, clay, string) and is_crossing(clay, string, spot)
  claim is_marked(tablet.marks, spot)

  line = tablet.lines[at]
  (a, b) = (tablet.marks[line.from], tablet.marks[line.to])
  (c, d) = (clay.marks[string.from], clay.marks[string.to])
  has_same_points(a, b, c, d, spot)
  if clay.lines.first_where(it => meet_at(clay.marks, string, it, spot)) is some(other) {
    if tablet.lines[..at].first_where(it => lies_along(tablet, it, clay, other)) is some(earlier) {
      (e, f) = (clay.marks[other.from], clay.marks[other.to])
      (g, h) = (tablet.marks[earlier.from], tablet.marks[earlier.to])
      has_same_points(g, h, e, f, spot)
      if have_same_slope(a, b, g, h) {
        has_same_parallels(a, b, c, d, g, h)
        has_same_parallels(g, h, e, f, c, d)
      }
    }
  } else if clay.banks.first_where(
    it => reaches(clay.marks, it, string) and meet_at(clay.marks, string, it, spot)
  ) is some(bank) {
    (p, q) = (clay.marks[bank.from], clay.marks[bank.to])
    prove p == tablet.marks[bank.from] and q == tablet.marks[bank.to]
    parts_same_points(a, b, c, d, p, q)
    if have_same_slope(a, b, p, q) { has_same_parallels(a, b, c, d, p, q) }
  }
}
