// Exact fractions of any size, for areas and for saying how far off an answer is.
import big { Integer }
import ./ratio { Ratio, are_equal, product, sum, whole }

pub type Fraction { pub readonly top: Integer, pub readonly bottom: Integer }
  claim @bottom.value() > 0

pub spec fn Fraction.value(self) -> Ratio { Ratio { top: @top.value(), bottom: @bottom.value() } }

pub fn Fraction.new(top: Int, bottom: Int = 1) -> Fraction {
  require bottom > 0
  claim result.top.value() == top and result.bottom.value() == bottom

  Fraction { top: Integer.from_int(top), bottom: Integer.from_int(bottom) }
}

pub fn Fraction.ratio(top: Integer, bottom: Integer) -> Fraction {
  require not bottom.is_zero()
  claim result.top.value() * bottom.value() == top.value() * result.bottom.value()

  divisor = Integer.from_sign_and_magnitude(bottom.negative, top.magnitude.gcd(bottom.magnitude))
  Fraction { top: divide_exactly(top, divisor), bottom: divide_exactly(bottom, divisor) }
}

pub fn Fraction.equals(self, other: Fraction) -> Bool {
  claim result == (@top.value() * other.bottom.value() == other.top.value() * @bottom.value())

  @top.mul(other.bottom).compare(other.top.mul(@bottom)) == 0
}

pub fn Fraction.is_less_than(self, other: Fraction) -> Bool {
  claim result == (@top.value() * other.bottom.value() < other.top.value() * @bottom.value())

  @top.mul(other.bottom).compare(other.top.mul(@bottom)) < 0
}

pub fn Fraction.plus(self, other: Fraction) -> Fraction {
  claim are_equal(result.value(), sum(@value(), other.value()))

  Fraction.ratio(@top.mul(other.bottom).add(other.top.mul(@bottom)), @bottom.mul(other.bottom))
}

pub fn Fraction.over(self, other: Fraction) -> Fraction {
  require not other.top.is_zero()
  claim are_equal(product(result.value(), other.value()), @value())

  Fraction.ratio(@top.mul(other.bottom), @bottom.mul(other.top))
}

// What's left of one whole.
pub fn Fraction.rest(self) -> Fraction {
  claim are_equal(sum(result.value(), @value()), whole(1))

  Fraction.ratio(@bottom.sub(@top), @bottom)
}

pub fn Fraction.is_over_half(self) -> Bool {
  claim result == (2 * @top.value() > @bottom.value())

  @top.mul_int(2).compare(@bottom) > 0
}

// The fraction as it's written, unless it's too long to read.
pub fn Fraction.words(self) -> Text {
  if @bottom.to_int() == 1 { return @top.decimal() }
  if @bottom.decimal().size <= 6 { return "{@top}/{@bottom}" }
  value = @top.divide_to_float(@bottom) else return "a vast amount"
  "about {value.to_fixed(6)}"
}

// The library's gcd isn't proved, so this makes sure that nothing is left over.
pub fn divide_exactly(number: Integer, divisor: Integer) -> Integer {
  claim result.value() * divisor.value() == number.value()

  division = number.div_rem_truncated(divisor) else panic("a common divisor isn't zero")
  if not division.remainder.is_zero() { panic("a common divisor leaves no remainder") }
  division.quotient
}

expect Fraction(1, 6).plus(Fraction(1, 3)).words() == "1/2"
expect Fraction(3, 4).over(Fraction(-3, 8)).words() == "-2"
expect Fraction(2, 7).rest().words() == "5/7"
expect Fraction(1_000_000, 3_000_001).words() == "about 0.333333"
