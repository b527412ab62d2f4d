import ./fraction { Fraction }
import ./land { part_of }

type Place = Int where 0 <= it <= 8
data Ends { ax: Place, ay: Place, bx: Place, by: Place }

fn square() -> List<Point> { [Point(1, 1), Point(7, 1), Point(7, 7), Point(1, 7)] }

fn line(ax: Int, ay: Int, bx: Int, by: Int) -> Fence {
  Fence { stroke: Stroke { from: 0, to: 1 }, a: Point(ax, ay), b: Point(bx, by) }
}

fn parts(fences: [Fence]) -> List<Text> {
  shares_left(square(), fences).map(share => part_of(share, square()).words()).sorted()
}

test "a line doesn't cut a plot by running along its bank, touching its corner or missing it" {
  expect [line(1, 1, 7, 1), line(0, 2, 2, 0), line(0, 0, 0, 1)].all(it => not it.cuts(square()))
  expect line(0, 0, 1, 1).cuts(square())
}

test "each fence runs right across, and those that meet at a point leave no empty share there" {
  expect parts([]) == ["1"]
  expect parts([line(3, 0, 3, 1), line(0, 4, 1, 4)]) == ["1/3", "1/3", "1/6", "1/6"]
  expect parts([line(1, 1, 7, 5), line(1, 1, 5, 7)]) == ["1/3", "1/3", "1/3"]
  expect parts([line(1, 1, 7, 7), line(7, 1, 1, 7), line(4, 0, 4, 1)])
    == ["1/4", "1/4", "1/8", "1/8", "1/8", "1/8"]
}

test "a point is on the edge only as far as the corners" {
  spots = [Point(2, 2), Point(3, 1), Point(7, 7), Point(8, 1), Point(0, 4)]
  expect spots.map(spot => whereabouts(spot, square()))
    == [:inside, :on_edge, :on_edge, :outside, :outside]
}

test "a plot isn't taken as convex if it has a dent, goes the other way round or has no land" {
  expect is_convex(square())
  expect not is_convex(square() + [Point(2, 4)]) and not is_convex(square().reversed())
  expect not is_convex(square()[..2]) and not is_convex([])
}

// So no two overlap or belong together, and none is missing.
test "the shares fill the field, and a fence stands between any two" (drawn: List<Ends>) {
  fences = drawn[..min(drawn.size, 6)].map(it => line(it.ax, it.ay, it.bx, it.by))
  var total = Fraction(0), seen = Set<List<Bool>>()
  for share in shares_left(square(), fences) {
    expect is_convex(share) and share.all(corner => whereabouts(corner, square()) != :outside)
    expect not fences.any(fence => fence.cuts(share))
    sides = fences.map(it => share.any(corner => sign_of_side(it.a, it.b, corner) > 0))
    expect not seen.has(sides)
    seen.add(sides)
    total = total.plus(part_of(share, square()))
  }

  expect total == Fraction(1)
}
