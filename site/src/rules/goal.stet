// What an exercise asks for, and whether an answer is exactly that. The judge goes by the field's
// own geometry, and never by the master's construction, so any correct way of getting there passes.
import ./area { cuts_off }
import ./division { Division, Flaw }
import ./fraction { Fraction }
import ./land { smaller_share }
import ./point { Point, are_in_line, are_parallel, coincide, have_same_slope, lies_part_way, side }
import ./ratio { Ratio }
import ./shares { Fence }

pub type Parts = Int where it >= 1
pub type ShareCount = Int where it >= 2

// A mark that's part/whole of the way from one point to another. A field's center is judged like
// that too, but the player isn't told of any way, so a wrong mark isn't measured along it.
pub data Way { from: Point, to: Point, part: Parts, whole: Parts, is_center: Bool = false }

// A line through a point, which runs beside the bank from `from` to `to`.
pub data Canal { through: Point, from: Point, to: Point }

// One part in `whole`, which a single line has to cut off each of the plots.
pub data Portion { plots: List<List<Point>>, whole: ShareCount, through: Point? = none }

// A way is answered by a mark, a canal or a portion by one line, and a division by its fences.
pub type Goal = way(Way) | canal(Canal) | portion(Portion) | division(Division)
pub type Answer = mark(Point) | line(Point, Point) | fences(List<Fence>)

pub type Miss =
  | wrong_kind
  | not_the_center
  | off_the_way
  | wrong_part(found: Fraction, wanted: Fraction)
  | not_through
  | not_parallel
  | wrong_share(plot: Int, found: Fraction, wanted: Fraction)
  | flawed(Flaw)

pub fn Goal.wants_mark(self) -> Bool { self is :way(_) }
pub fn Goal.wants_line(self) -> Bool { self is :canal(_) | :portion(_) }
pub fn Goal.wants_fences(self) -> Bool { self is :division(_) }

pub spec fn is_correct(goal: Goal, answer: Answer) -> Bool {
  match (goal, answer) {
    (:way(way), :mark(spot)) => lies_part_way(spot, way.from, way.to, way.part, way.whole)
    (:canal(canal), :line(a, b)) => {
      not coincide(a, b)
        and are_in_line(a, b, canal.through)
        and have_same_slope(a, b, canal.from, canal.to)
    }
    (:portion(portion), :line(a, b)) => not coincide(a, b) and is_fair(portion, a, b)
    (:division(asked), :fences(fences)) => asked.is_done_by(fences)
    else => false
  }
}

spec fn is_fair(portion: Portion, a: Point, b: Point) -> Bool {
  (if portion.through is some(gate) { are_in_line(a, b, gate) } else { true })
    and every plot in portion.plots { cuts_off(one_in(portion.whole), plot, a, b) }
}

pub spec fn one_in(whole: ShareCount) -> Ratio { Ratio { top: 1, bottom: whole } }

// Any figure that the miss gives as the one that was asked for is the goal's own.
pub spec fn quotes_truly(miss: Miss, goal: Goal) -> Bool {
  match (miss, goal) {
    (:wrong_part(_, wanted), :way(way)) => not way.is_center
      and wanted.value() == Ratio { top: way.part, bottom: way.whole }
    (:wrong_share(_, _, wanted), :portion(portion)) => wanted.value() == one_in(portion.whole)
    (:flawed(flaw), :division(asked)) => asked.is_quoted_by(flaw)
    (:wrong_part(_, _) | :wrong_share(_, _, _) | :flawed(_), _) => false
    else => true
  }
}

// Returns what's wrong with the answer, or none if nothing is.
pub fn Goal.miss(self, answer: Answer) -> Miss? {
  claim (result is none) == is_correct(self, answer)
  claim if result is some(miss) { quotes_truly(miss, self) }

  // The master never gives a false figure for how far along a mark is, or for what a line cuts off.
  claim match (self, answer, result) {
    (:way(way), :mark(spot), some(:wrong_part(found, _))) =>
      lies_part_way(spot, way.from, way.to, found.top.value(), found.bottom.value())
    (:portion(portion), :line(a, b), some(:wrong_share(at, found, _))) =>
      0 <= at < portion.plots.size and cuts_off(found.value(), portion.plots[at], a, b)
    else => true
  }

  match (self, answer) {
    (:way(way), :mark(spot)) => way.miss(spot)
    (:canal(canal), :line(a, b)) if not a.is_at(b) => canal.miss(a, b)
    (:portion(portion), :line(a, b)) if not a.is_at(b) => portion.miss(a, b)
    (:division(asked), :fences(fences)) => :flawed(try asked.flaw(fences))
    else => :wrong_kind
  }
}

fn Way.miss(self, spot: Point) -> Miss? {
  if spot.is_part_way(@from, @to, @part, @whole) { return none }
  if @is_center { return :not_the_center }
  found = spot.part_of_way(@from, @to) else return :off_the_way
  :wrong_part(found, Fraction(@part, @whole))
}

fn Canal.miss(self, a: Point, b: Point) -> Miss? {
  if not side(a, b, @through).is_zero() { return :not_through }
  if not are_parallel(a, b, @from, @to) { return :not_parallel }
  none
}

fn Portion.miss(self, a: Point, b: Point) -> Miss? {
  claim (result is none) == is_fair(self, a, b)
  claim if result is some(miss) { quotes_truly(miss, :portion(self)) }
  claim if result is some(:wrong_share(at, found, _)) {
    0 <= at < @plots.size and cuts_off(found.value(), @plots[at], a, b)
  }

  if @through is some(gate) and not side(a, b, gate).is_zero() { return :not_through }
  wanted = Fraction(1, @whole)
  for at, plot in @plots {
    invariant every done in @plots[..at] { cuts_off(one_in(@whole), done, a, b) }

    found = smaller_share(plot, a, b)
    proof land.smaller_share_decides(found.value(), @whole, plot, a, b)
    if not found.equals(wanted) { return :wrong_share(at, found, wanted) }
  }

  none
}

// A near miss never passes: any two marks that pass are the very same point.
pub proof fn only_one_point_passes(goal: Goal, first: Point, second: Point) {
  require is_correct(goal, :mark(first)) and is_correct(goal, :mark(second))
  claim coincide(first, second)

  if goal is :way(way) {
    point.part_way_is_one_point(first, second, way.from, way.to, way.part, way.whole)
  }
}
