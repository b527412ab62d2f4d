const trillion = 1_000_000_000_000

fn square() -> List<Point> { [Point(0, 0), Point(6, 0), Point(6, 6), Point(0, 6)] }

// The number stands in for the marks that would name it.
fn fence(number: Int, a: Point, b: Point) -> Fence {
  Fence { stroke: Stroke { from: number, to: 99 }, a, b }
}

fn down(x: Int) -> Fence { fence(x, Point(x, 0), Point(x, 1)) }
fn across(y: Int) -> Fence { fence(10 + y, Point(0, y), Point(1, y)) }
fn from_corner(to: Point) -> Fence { fence(20, Point(0, 0), to) }

test "equal shares pass in either order, and not if a fence is out by a trillionth" {
  thirds = Division { field: square(), heirs: 3 }
  expect thirds.flaw([down(2), down(4)]) is none and thirds.flaw([down(4), down(2)]) is none
  nudged = fence(4, Point(4, 0), Point(4 * trillion + each(-1, 1), 6 * trillion, over: trillion))
  expect thirds.flaw([down(2), nudged]) is some(:unequal(_, _))
}

test "the first fence that doesn't cut is named, even if the rest are right" {
  thirds = Division { field: square(), heirs: 3 }
  touching = from_corner(Point(1, -1))
  expect thirds.flaw([down(2), touching, down(4), down(6)]) == :idle_fence(touching.stroke)
  expect thirds.flaw([down(7), touching]) == :idle_fence(down(7).stroke)
}

test "the shares are counted before they're measured, and the smallest is found wherever it is" {
  thirds = Division { field: square(), heirs: 3 }
  expect thirds.flaw([]) == :wrong_count(1, 3)
  expect thirds.flaw([down(1), across(1)]) == :wrong_count(4, 3)
  (first, second) = each((1, 3), (2, 3), (2, 5))
  expect thirds.flaw([down(first), down(second)]) == :unequal(Fraction(1, 6), Fraction(1, 3))
}

test "shares that are equal must also reach the gate" {
  thirds = Division { field: square(), heirs: 3, gate: Gate { name: "A", at: Point(0, 0) } }
  expect thirds.flaw([from_corner(Point(6, 4)), from_corner(Point(4, 6))]) is none
  expect thirds.flaw([down(1), down(4)]) is some(:unequal(_, _))

  // Each of these strips has an edge that's in line with the gate.
  expect thirds.flaw([down(2), down(4)]) == :out_of_reach("A")
}

test "each share needs a palm of its own, and one on a fence is nobody's" {
  three = [Point(1, 1), Point(5, 1), Point(5, 5)]
  cases: List<(Point, Flaw?)> = [
    (Point(1, 5), none), (Point(3, 5), :through_palm), (Point(4, 5), :without_palm),
  ]
  for (last, flaw) in cases {
    orchard = Division { field: square(), heirs: 4, palms: three + [last] }
    expect orchard.flaw([down(3), across(3)]) == flaw
    expect orchard.flaw([down(1), across(3)]) is some(:unequal(_, _))
  }
}
