// Exact points, and the few things that a straight string can do with them.
import big { Integer }
import ./fraction { Fraction, divide_exactly }
import ./ratio { Ratio }

// The point x/w to the east and y/w to the south. The numbers have no limit, so nothing is rounded.
pub type Point { pub readonly x: Integer, pub readonly y: Integer, pub readonly w: Integer }
  claim @w.value() > 0

// The points have the same two fractions, however those are written.
pub spec fn coincide(a: Point, b: Point) -> Bool {
  a.x.value() * b.w.value() == b.x.value() * a.w.value()
    and a.y.value() * b.w.value() == b.y.value() * a.w.value()
}

// Twice the signed area of the triangle, times its corners' three denominators.
pub spec fn spread(a: Point, b: Point, c: Point) -> Int {
  spread_to(a, b, c.x.value(), c.y.value(), c.w.value())
}

spec fn spread_to(a: Point, b: Point, x: Int, y: Int, w: Int) -> Int {
  (a.y.value() * b.w.value() - a.w.value() * b.y.value()) * x
    + (a.w.value() * b.x.value() - a.x.value() * b.w.value()) * y
    + (a.x.value() * b.y.value() - a.y.value() * b.x.value()) * w
}

pub spec fn are_in_line(a: Point, b: Point, c: Point) -> Bool { spread(a, b, c) == 0 }

// The line through a and b has the same slope as the one through c and d.
pub spec fn have_same_slope(a: Point, b: Point, c: Point, d: Point) -> Bool {
  run(a, b) * rise(c, d) == run(c, d) * rise(a, b)
}

// Going from `from` to `spot` is exactly part/whole of going from `from` to `to`.
pub spec fn lies_part_way(spot: Point, from: Point, to: Point, part: Int, whole: Int) -> Bool {
  run(from, spot) * to.w.value() * whole == run(from, to) * spot.w.value() * part
    and rise(from, spot) * to.w.value() * whole == rise(from, to) * spot.w.value() * part
}

pub spec fn run(a: Point, b: Point) -> Int { b.x.value() * a.w.value() - a.x.value() * b.w.value() }

pub spec fn rise(a: Point, b: Point) -> Int {
  b.y.value() * a.w.value() - a.y.value() * b.w.value()
}

pub fn Point.new(x: Int, y: Int, over: Int = 1) -> Point {
  require over > 0
  claim result.x.value() == x and result.y.value() == y and result.w.value() == over

  Point { x: Integer.from_int(x), y: Integer.from_int(y), w: Integer.from_int(over) }
}

pub fn Point.is_at(self, other: Point) -> Bool {
  claim result == coincide(self, other)

  minor(@x, other.w, other.x, @w).is_zero() and minor(@y, other.w, other.y, @w).is_zero()
}

pub fn Point.is_part_way(self, from: Point, to: Point, part: Int, whole: Int) -> Bool {
  claim result == lies_part_way(self, from, to, part, whole)

  (gone, all) = (offset(from, self), offset(from, to))
  (by_whole, by_part) = (to.w.mul_int(whole), @w.mul_int(part))
  minor(gone.0, by_whole, all.0, by_part).is_zero()
    and minor(gone.1, by_whole, all.1, by_part).is_zero()
}

// How far along the way from `from` to `to` this point is, if it's on their line.
pub fn Point.part_of_way(self, from: Point, to: Point) -> Fraction? {
  claim (result is none) == (coincide(from, to) or not are_in_line(from, to, self))
  claim if result is some(found) {
    lies_part_way(self, from, to, found.top.value(), found.bottom.value())
  }

  if from.is_at(to) or not side(from, to, self).is_zero() { return none }
  (gone, all) = (offset(from, self), offset(from, to))
  (part, whole) = if all.0.is_zero() { (gone.1, all.1) } else { (gone.0, all.0) }
  found = Fraction.ratio(part.mul(to.w), whole.mul(@w))
  proof {
    spread_by_slopes(from, to, self)
    in_same_part(
      part.value(),
      whole.value(),
      run(from, self),
      run(from, to),
      to.w.value(),
      @w.value(),
      found.value(),
    )
    in_same_part(
      part.value(),
      whole.value(),
      rise(from, self),
      rise(from, to),
      to.w.value(),
      @w.value(),
      found.value(),
    )
  }

  found
}

proof fn in_same_part(part: Int, whole: Int, gone: Int, all: Int, to_w: Int, w: Int, found: Ratio) {
  require whole != 0 and gone * whole == all * part
  require found.top * (whole * w) == part * to_w * found.bottom
  claim gone * to_w * found.bottom == all * w * found.top
}

// The nearest floats. They're for drawing, and no rule reads them.
pub fn Point.rounded(self) -> (F64, F64) {
  x = @x.divide_to_float(@w) else panic("a point that's drawn is near the tablet")
  y = @y.divide_to_float(@w) else panic("a point that's drawn is near the tablet")
  (x, y)
}

// This is zero if c is on the line through a and b, and otherwise its sign says which side c is on.
pub fn side(a: Point, b: Point, c: Point) -> Integer {
  claim result.value() == spread(a, b, c)

  by_x = minor(a.y, b.w, a.w, b.y).mul(c.x)
  by_y = minor(a.w, b.x, a.x, b.w).mul(c.y)
  by_w = minor(a.x, b.y, a.y, b.x).mul(c.w)
  by_x.add(by_y).add(by_w)
}

pub fn are_parallel(a: Point, b: Point, c: Point, d: Point) -> Bool {
  claim result == have_same_slope(a, b, c, d)

  (first, second) = (offset(a, b), offset(c, d))
  minor(first.0, second.1, second.0, first.1).is_zero()
}

// Where the line through a and b meets the one through c and d.
pub fn crossing(a: Point, b: Point, c: Point, d: Point) -> Point? {
  claim (result is none) == have_same_slope(a, b, c, d)
  claim if result is some(point) { are_in_line(a, b, point) and are_in_line(c, d, point) }

  // Each of c and d is weighted by how far the other one is from the first line.
  (to_c, to_d) = (side(a, b, c), side(a, b, d))
  w = minor(to_d, c.w, to_c, d.w)
  if w.is_zero() { return none }
  (x, y) = (minor(to_d, c.x, to_c, d.x), minor(to_d, c.y, to_c, d.y))
  point = in_lowest_terms(x, y, w)
  proof stays_in_line(a, b, point, x.value(), y.value(), w.value())
  proof stays_in_line(c, d, point, x.value(), y.value(), w.value())
  point
}

// Writing a point's fractions in another way doesn't take it off a line.
proof fn stays_in_line(a: Point, b: Point, point: Point, x: Int, y: Int, w: Int) {
  require w != 0 and spread_to(a, b, x, y, w) == 0
  require point.x.value() * w == x * point.w.value() and point.y.value() * w == y * point.w.value()
  claim are_in_line(a, b, point)

  prove spread(a, b, point) * w == spread_to(a, b, x, y, w) * point.w.value()
}

// Two lines with different slopes share only one point, so `crossing` leaves none out.
pub proof fn lines_cross_once(a: Point, b: Point, c: Point, d: Point, p: Point, q: Point) {
  require not have_same_slope(a, b, c, d)
  require are_in_line(a, b, p) and are_in_line(c, d, p)
  require are_in_line(a, b, q) and are_in_line(c, d, q)
  claim coincide(p, q)

  prove run(a, b) * rise(p, q) == rise(a, b) * run(p, q)
  prove run(c, d) * rise(p, q) == rise(c, d) * run(p, q)
}

pub proof fn one_point_has_no_sides(a: Point, b: Point, c: Point) {
  claim if coincide(a, b) { are_in_line(a, b, c) }
}

proof fn spread_by_slopes(a: Point, b: Point, c: Point) {
  claim spread(a, b, c) * a.w.value() == run(a, b) * rise(a, c) - rise(a, b) * run(a, c)
}

pub proof fn line_has_no_area(a: Point, b: Point, p: Point, q: Point) {
  require not coincide(a, b) and are_in_line(a, b, p) and are_in_line(a, b, q)
  claim are_in_line(a, p, q)

  prove spread(a, p, q) * run(a, b) == spread(a, b, q) * run(a, p) - spread(a, b, p) * run(a, q)
  prove spread(a, p, q) * rise(a, b) == spread(a, b, q) * rise(a, p) - spread(a, b, p) * rise(a, q)
}

pub proof fn part_way_is_one_point(
  p: Point,
  q: Point,
  from: Point,
  to: Point,
  part: Int,
  whole: Int,
) {
  require whole > 0
  require lies_part_way(p, from, to, part, whole) and lies_part_way(q, from, to, part, whole)
  claim coincide(p, q)

  prove run(p, q) * from.w.value() * to.w.value() * whole == 0
  prove rise(p, q) * from.w.value() * to.w.value() * whole == 0
}

pub proof fn coincide_in_turn(a: Point, b: Point, c: Point) {
  require coincide(a, b) and coincide(b, c)
  claim coincide(a, c)
}

// How far east and south b is from a, times both of their denominators.
fn offset(a: Point, b: Point) -> (Integer, Integer) {
  claim result.0.value() == run(a, b) and result.1.value() == rise(a, b)

  (minor(b.x, a.w, a.x, b.w), minor(b.y, a.w, a.y, b.w))
}

fn minor(a: Integer, b: Integer, c: Integer, d: Integer) -> Integer {
  claim result.value() == a.value() * b.value() - c.value() * d.value()

  a.mul(b).sub(c.mul(d))
}

fn in_lowest_terms(x: Integer, y: Integer, w: Integer) -> Point {
  require not w.is_zero()
  claim result.x.value() * w.value() == x.value() * result.w.value()
  claim result.y.value() * w.value() == y.value() * result.w.value()

  common = w.magnitude.gcd(x.magnitude).gcd(y.magnitude)
  divisor = Integer.from_sign_and_magnitude(w.negative, common)
  Point {
    x: divide_exactly(x, divisor),
    y: divide_exactly(y, divisor),
    w: divide_exactly(w, divisor),
  }
}
