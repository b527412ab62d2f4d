import big

const trillion = 1_000_000_000_000

fn square() -> List<Point> { [Point(0, 0), Point(6, 0), Point(6, 6), Point(0, 6)] }

fn third() -> Goal {
  :way(Way { from: Point(1, 1), to: Point(1, 8), part: 1, whole: 3 })
}

test "a third of the way passes, and a trillionth more doesn't" {
  expect third().miss(:mark(Point(3, 10, over: 3))) is none
  further = Point(3 * trillion, 10 * trillion + 1, over: 3 * trillion)
  expect third().miss(:mark(further)) is some(:wrong_part(_, _))
  beside = Point(3 * trillion + 1, 10 * trillion, over: 3 * trillion)
  expect third().miss(:mark(beside)) == :off_the_way
}

test "a third from the wrong end is two thirds" {
  expect third().miss(:mark(Point(3, 17, over: 3))) == :wrong_part(Fraction(2, 3), Fraction(1, 3))
}

test "a canal has to go through its point, and never meet the bank" {
  goal = Goal.canal(Canal { through: Point(0, 2), from: Point(0, 0), to: Point(2, 1) })
  expect goal.miss(:line(Point(4, 4), Point(2, 3))) is none
  expect goal.miss(:line(Point(0, 0), Point(2, 1))) == :not_through
  expect goal.miss(:line(Point(0, 2), Point(2 * trillion + 1, 3 * trillion, over: trillion)))
    == :not_parallel
  expect goal.miss(:line(Point(0, 2), Point(0, 2))) == :wrong_kind
}

test "a line can cut its third from either side, but only through the gate" {
  goal = Goal.portion(Portion { plots: [square()], whole: 3, through: Point(0, 0) })
  expect goal.miss(:line(Point(0, 0), Point(6, 4))) is none
  expect goal.miss(:line(Point(0, 0), Point(4, 6))) is none
  expect goal.miss(:line(Point(2, 0), Point(2, 6))) == :not_through
  expect goal.miss(:line(Point(0, 0), Point(6, 3)))
    == :wrong_share(0, Fraction(1, 4), Fraction(1, 3))
  expect goal.miss(:mark(Point(0, 0))) == :wrong_kind
}

test "a line has to share every plot" {
  pond = [Point(1, 1), Point(3, 1), Point(3, 2), Point(1, 2)]
  goal = Goal.portion(Portion { plots: [square(), pond], whole: 2 })
  expect goal.miss(:line(Point(3, 3), Point(1, 0))) is none
  expect goal.miss(:line(Point(3, 3), Point(0, 0)))
    == :wrong_share(1, Fraction(1, 4), Fraction(1, 2))
}

test "a line that's out by a trillionth doesn't pass" {
  goal = Goal.portion(Portion { plots: [square()], whole: 3, through: Point(0, 0) })
  for nudge in [-1, 1] {
    end = Point(6 * trillion, 4 * trillion + nudge, over: trillion)
    expect goal.miss(:line(Point(0, 0), end)) == :wrong_share(
      0,
      Fraction.ratio(
        big.Integer.from_int(4 * trillion + nudge),
        big.Integer.from_int(12 * trillion),
      ),
      Fraction(1, 3),
    )
  }
}
