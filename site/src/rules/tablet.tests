// A rectangle, with a stone outside it and one on its north bank.
fn field() -> Tablet {
  corners = [Point(4, 4), Point(16, 4), Point(16, 12), Point(4, 12)]
  banks = [stroke(0, 1), stroke(1, 2), stroke(2, 3), stroke(3, 0)]
  Tablet.with_givens(corners + [Point(9, 1), Point(7, 4)], banks) else panic("the field is sound")
}

fn stroke(from: Int, to: Int) -> Stroke { Stroke { from, to } }

test "two diagonals add the center, and don't mark the corners again" {
  var tablet = field()
  tablet.press(stroke(0, 2))
  tablet.press(stroke(1, 3))
  expect tablet.marks[6..] == [Point(10, 8)]
}

test "a line runs on past its marks, and a bank stops at its own" {
  var tablet = field()
  tablet.press(stroke(4, 1))
  expect tablet.marks.size == 6
  tablet.press(stroke(0, 3))
  expect tablet.marks.size == 6  // Those two lines cross above the clay.
  tablet.press(stroke(4, 2))
  expect tablet.marks[6..] == [Point(120, 44, over: 11)]
  tablet.press(stroke(4, 5))
  expect tablet.marks[7..] == [Point(8, 17, over: 2)]
}

test "a refused line says why" {
  var tablet = field()
  tablet.press(stroke(0, 1))
  expect tablet.press(stroke(2, 2)) fails Refusal.same_mark
  expect tablet.press(stroke(2, 6)) fails Refusal.no_such_mark
  expect tablet.press(stroke(-1, 2)) fails Refusal.no_such_mark
  expect tablet.press(stroke(1, 0)) fails Refusal.already_pressed
  expect tablet.press(stroke(5, 1)) fails Refusal.already_pressed
}

test "givens can't share a place, and a bank needs two of them" {
  expect Tablet.with_givens([Point(1, 1), Point(2, 2, over: 2)], []) is none
  expect Tablet.with_givens([Point(1, 1), Point(2, 2)], [stroke(0, 2)]) is none
}

// These lines were chosen to make long fractions, and the figures come from Python's Fraction.
test "the clay fills up after sixteen lines, and is still exact" {
  froms = [2, 3, 1, 0, 6, 2, 10, 12, 18, 23, 27, 30, 40, 46, 56, 64]
  tos = [4, 5, 4, 7, 9, 11, 14, 17, 19, 24, 32, 37, 48, 54, 66, 79]
  var tablet = field()
  for at, from in froms { tablet.press(stroke(from, tos[at])) }
  expect tablet.marks.size == 100
  expect tablet.marks[99].rounded() == (4.986423405329174, 4.061232277398327)
  expect tablet.marks.any(mark => mark.w.magnitude.bit_length() >= 1452)
  expect tablet.press(stroke(0, 99)) fails Refusal.clay_is_full
}
