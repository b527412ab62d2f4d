type Small = Int where -20 <= it <= 20

test "the diagonals of an uneven field cross at a fraction, in its lowest terms" {
  found = crossing(Point(0, 0), Point(4, 2), Point(0, 3), Point(3, 0))
  expect found == Point(2, 1)
  expect crossing(Point(0, 0), Point(1, 1), Point(0, 1), Point(2, 0)) == Point(2, 2, over: 3)
}

test "parallel lines have no crossing, and nor does a line with itself" {
  expect crossing(Point(0, 0), Point(2, 1), Point(0, 1), Point(4, 3)) is none
  expect crossing(Point(0, 0), Point(2, 1), Point(4, 2), Point(6, 3)) is none
}

test "points that floats can't tell apart are still different" {
  third = Point(1, 0, over: 3)
  almost = Point(333_333_333_333_333_333, 0, over: 1_000_000_000_000_000_000)
  expect third.rounded() == almost.rounded()
  expect not third.is_at(almost)
  expect third.is_at(Point(2, 0, over: 6))
}

test "a crossing doesn't depend on which line or end comes first" (x: Small, y: Small, z: Small) {
  (a, b, c, d) = (Point(x, y), Point(z, 3, over: 2), Point(y, z, over: 7), Point(5, x))
  expect crossing(a, b, c, d) == crossing(d, c, a, b)
}
