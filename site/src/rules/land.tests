type Place = Int where 0 <= it <= 8

// A plot of 4 by 4, without the 2 by 2 in its northeast.
fn elbow() -> List<Point> {
  [Point(0, 0), Point(2, 0), Point(2, 2), Point(4, 2), Point(4, 4), Point(0, 4)]
}

test "a line across one arm cuts off that arm's end" {
  expect smaller_share(elbow(), Point(3, 0), Point(3, 1)).words() == "1/6"
}

test "a part in two pieces counts both" {
  expect smaller_share(elbow(), Point(1, 0), Point(4, 3)).words() == "1/12"
}

test "a line that misses the plot, or runs along its edge, cuts off nothing" {
  expect smaller_share(elbow(), Point(3, 0), Point(4, 1)).words() == "0"
  expect smaller_share(elbow(), Point(0, 0), Point(0, 1)).words() == "0"
}

test "a line through two corners can halve it" {
  expect smaller_share(elbow(), Point(0, 4), Point(2, 2)).words() == "1/2"
}

test "a share agrees with counting grains of sand" (ax: Place, ay: Place, bx: Place, by: Place) {
  if (ax, ay) == (bx, by) { return }
  share = smaller_share(elbow(), Point(ax, ay, over: 2), Point(bx, by, over: 2))

  // There are 40 grains to a unit, so 19,200 in the plot. One on the line is half on each side.
  var halves = 0
  for x in 1..320 by 2 {
    for y in 1..320 by 2 {
      lean = (bx - ax) * (y - 40 * ay) - (by - ay) * (x - 40 * ax)
      if x < 160 or y > 160 { halves += 1 + lean.clamp(-1, 1) }
    }
  }

  counted = F64(min(halves, 38_400 - halves)) / 38_400.0
  exact = share.top.divide_to_float(share.bottom) else panic("a share is at most a half")
  expect (exact - counted).abs() < 0.0005
}

test "a share doesn't depend on the order of the corners or of the marks" (
  ax: Place,
  ay: Place,
  bx: Place,
  by: Place,
  first: Place,
) {
  if (ax, ay) == (bx, by) { return }
  (a, b) = (Point(ax, ay, over: 2), Point(bx, by, over: 2))
  share = smaller_share(elbow(), a, b)
  turned = elbow()[first % 6..] + elbow()[..first % 6]
  expect smaller_share(turned, b, a) == share
  expect smaller_share(turned.reversed(), a, b) == share
}

test "no land is lost between the two sides of a line" (
  ax: Place,
  ay: Place,
  bx: Place,
  by: Place,
) {
  if (ax, ay) == (bx, by) { return }
  (a, b) = (Point(ax, ay, over: 2), Point(bx, by, over: 2))
  (right, left) = (part_beside(elbow(), a, b), part_beside(elbow(), b, a))
  expect doubled_area(right).plus(doubled_area(left)) == Fraction(24)
}
