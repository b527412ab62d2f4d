// Fractions as they're taught in school, for claims to use. None of this is built, and nothing is
// ever reduced, so it shares no code with Fraction.

pub spec data Ratio { top: Int, bottom: Int } where bottom != 0

pub spec fn whole(number: Int) -> Ratio { Ratio { top: number, bottom: 1 } }

pub spec fn are_equal(a: Ratio, b: Ratio) -> Bool { a.top * b.bottom == b.top * a.bottom }

pub spec fn sum(a: Ratio, b: Ratio) -> Ratio {
  Ratio { top: a.top * b.bottom + b.top * a.bottom, bottom: a.bottom * b.bottom }
}

pub spec fn product(a: Ratio, b: Ratio) -> Ratio {
  Ratio { top: a.top * b.top, bottom: a.bottom * b.bottom }
}

pub proof fn equal_in_turn(a: Ratio, b: Ratio, c: Ratio) {
  require are_equal(a, b) and are_equal(b, c)
  claim are_equal(a, c)
}

pub proof fn equal_sums(a: Ratio, b: Ratio, c: Ratio, d: Ratio) {
  require are_equal(a, c) and are_equal(b, d)
  claim are_equal(sum(a, b), sum(c, d))
}

pub proof fn equal_products(a: Ratio, b: Ratio, c: Ratio, d: Ratio) {
  require are_equal(a, c) and are_equal(b, d)
  claim are_equal(product(a, b), product(c, d))
}
