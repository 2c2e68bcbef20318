// Exact fractions of any size.

part conversions

import big { Integer, Nat }
import system
import ./divisors
import ./ratio { Ratio, whole }

// A fraction is always in lowest terms, so `==` compares values.
pub type Fraction { pub readonly numerator: Integer, pub readonly denominator: Integer }
  claim @denominator.value() > 0

Fraction is Equal

// The fraction's value, for use in claims.
pub spec fn Fraction.exact(self) -> Ratio {
  Ratio { top: @numerator.value(), bottom: @denominator.value() }
}

pub spec fn exact_sum(values: [Fraction]) -> Ratio {
  last = values.last() else return whole(0)
  exact_sum(values[..values.size - 1]).plus(last.exact())
}

// `Fraction(1, 3)` is a third, and `Fraction(5)` is five.
pub fn Fraction.new(numerator: Int, denominator: Int = 1) -> Fraction {
  require denominator != 0
  claim result.exact().times(whole(denominator)).equals(whole(numerator))

  Fraction.from_integers(Integer.from_int(numerator), Integer.from_int(denominator))
}

pub fn Fraction.zero() -> Fraction {
  claim result.exact() == whole(0)

  Fraction.from_integer(Integer.from_int(0))
}

pub fn Fraction.one() -> Fraction {
  claim result.exact() == whole(1)

  Fraction.from_integer(Integer.from_int(1))
}

pub fn Fraction.from_integer(take number: Integer) -> Fraction {
  claim result.exact() == whole((old number).value())

  Fraction { numerator: number, denominator: Integer.from_int(1) }
}

pub fn Fraction.from_integers(numerator: Integer, denominator: Integer) -> Fraction {
  require not denominator.is_zero()
  claim result.exact().times(whole(denominator.value())).equals(whole(numerator.value()))

  if denominator.negative {
    lowest_terms(numerator.neg(), denominator.neg())
  } else {
    lowest_terms(numerator, denominator)
  }
}

// Returns a positive `base` to a power, which may be negative.
pub fn Fraction.power(base: Int, exponent: Int) -> Fraction {
  require base > 0, -Size.largest() <= exponent <= Size.largest()
  claim result.exact() == ratio.power(base, exponent)

  one = Integer.from_int(1)
  count = Size(exponent.abs())
  scale = if base == 2 { one.shl(count) } else { Integer.from_int(base).pow(count) }
  if exponent < 0 {
    Fraction { numerator: one, denominator: scale }
  } else {
    Fraction.from_integer(scale)
  }
}

// Returns -1, 0 or 1, as this fraction is less than, equal to or greater than the other.
pub fn Fraction.compare(self, other: Fraction) -> Int {
  claim -1 <= result <= 1
  claim (result < 0) == @exact().is_below(other.exact())
  claim (result == 0) == @exact().equals(other.exact())

  @numerator.mul(other.denominator).compare(other.numerator.mul(@denominator))
}

pub fn Fraction.is_zero(self) -> Bool {
  claim result == (@exact().top == 0)

  @numerator.is_zero()
}

pub fn Fraction.is_negative(self) -> Bool {
  claim result == (@exact().top < 0)

  @numerator.compare(Integer.from_int(0)) < 0
}

pub fn Fraction.neg(self) -> Fraction {
  claim result.exact() == whole(0).minus(@exact())

  Fraction { numerator: @numerator.neg(), denominator: @denominator }
}

pub fn Fraction.abs(self) -> Fraction {
  claim result.exact() == @exact().abs()

  Fraction { numerator: @numerator.abs(), denominator: @denominator }
}

// Sums and products cancel before they multiply (Knuth, TAOCP 4.5.1). Adding a short fraction to a
// long running total then never takes the gcd of two long numbers, which would be far slower.
pub fn Fraction.add(self, other: Fraction) -> Fraction {
  claim result.exact().equals(@exact().plus(other.exact()))

  bottoms = cancel(@denominator, other.denominator)
  top = @numerator.mul(bottoms.second).add(other.numerator.mul(bottoms.first))

  // Only this gcd needs a shortcut. The others are usually quick, since one number is short or
  // nearly divides the other. But when two long values are added, `top` and their common
  // denominator are both long, and have little in common. If the denominators are powers of one
  // factor, as in compound interest, then what they don't share is a low power of it, and so makes
  // a good hint.
  unshared = bottoms.first.mul(bottoms.second)
  common = divisors.gcd(top.magnitude, bottoms.common.magnitude, likely_base: unshared.magnitude)
  rest = cancel_by(top, bottoms.common, common)
  Fraction { numerator: rest.first, denominator: unshared.mul(rest.second) }
}

pub fn Fraction.sum(values: [Fraction]) -> Fraction {
  claim result.exact().equals(exact_sum(values))

  var total = Fraction.zero()
  for at, value in values {
    spec before = total.exact()
    total = total.add(value)
    proof ratio.sum_of_equals(
      total.exact(),
      before,
      exact_sum(values[..at]),
      value.exact(),
      value.exact(),
    )
  }

  total
}

pub fn Fraction.sub(self, other: Fraction) -> Fraction {
  claim result.exact().equals(@exact().minus(other.exact()))

  @add(other.neg())
}

pub fn Fraction.mul(self, other: Fraction) -> Fraction {
  claim result.exact().equals(@exact().times(other.exact()))

  left = cancel(@numerator, other.denominator)
  right = cancel(other.numerator, @denominator)
  Fraction { numerator: left.first.mul(right.first), denominator: left.second.mul(right.second) }
}

pub fn Fraction.div(self, divisor: Fraction) -> Fraction {
  require not divisor.is_zero()
  claim result.exact().times(divisor.exact()).equals(@exact())

  numerator = if divisor.is_negative() { divisor.denominator.neg() } else { divisor.denominator }
  @mul(Fraction { numerator, denominator: divisor.numerator.abs() })
}

// Returns the greatest whole number that isn't above the fraction.
pub fn Fraction.floor(self) -> Integer {
  claim whole(result.value()).is_at_most(@exact()) and @exact().is_below(whole(result.value() + 1))

  division = @numerator.div_rem_floor(@denominator) else panic("a denominator is never 0")
  division.quotient
}

fn lowest_terms(numerator: Integer, denominator: Integer) -> Fraction {
  proved require denominator.value() > 0
  claim result.exact().equals(Ratio { top: numerator.value(), bottom: denominator.value() })

  terms = cancel(numerator, denominator)
  Fraction { numerator: terms.first, denominator: terms.second }
}

// What's left of two numbers once their greatest common divisor is taken out.
data Canceled { first: Integer, second: Integer, common: Integer }

fn cancel(first: Integer, second: Integer) -> Canceled {
  proved require second.value() > 0

  cancel_by(first, second, first.magnitude.gcd(second.magnitude))
}

fn cancel_by(first: Integer, second: Integer, take gcd: Nat) -> Canceled {
  proved require second.value() > 0
  claim result.common.value() > 0 and result.second.value() > 0
  claim first.value() == result.first.value() * result.common.value()
  claim second.value() == result.second.value() * result.common.value()

  common = gcd.to_integer()
  Canceled { first: divide_exactly(first, common), second: divide_exactly(second, common), common }
}

// Neither gcd is proved, so this checks that what it found is a divisor.
fn divide_exactly(number: Integer, divisor: Integer) -> Integer {
  claim divisor.value() != 0 and number.value() == result.value() * divisor.value()

  if divisor.to_int() == 1 { return number }
  division = number.div_rem_floor(divisor) else panic("a gcd with a denominator is never 0")
  if not division.remainder.is_zero() { panic("a gcd divides both of its numbers") }
  division.quotient
}
