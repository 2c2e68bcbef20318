// A floating-point grid, whose steps grow with its values.

part proofs/floating

import big
import ./bad_grid { BadGrid }
import ./even { is_on_step, neighbors_by_step }
import ./fraction { Fraction }
import ./grid { Grid, OutOfRange }
import ./neighbors { Neighbors }
import ./ratio { Ratio, Whole, order_is_transitive, power, whole }

// The most digits that a float grid can have, and the farthest from 0 that all its exponents can
// be.
internal const float_limit = 1_000_000

// The values ±d.dd…d × radix^exponent, as in IEEE 754. The first digit may be 0, so zero and the
// subnormal numbers are on the grid. The infinities aren't.
pub type FloatGrid {
  pub readonly radix: i32,
  pub readonly digits: i32,
  pub readonly min_exponent: i32,
  pub readonly max_exponent: i32,
} where radix >= 2 and digits >= 1 and min_exponent <= max_exponent
  // Rounding writes out a step in full, so the one nearest to 1 has to be short enough for that.
  // Its exponent is `exponent - digits + 1`, where `float_limit` keeps the exponent within a
  // million of 0, and the digits to a million. Those two millions together make the bound.
  claim -2_000_000 <= max(Int(@min_exponent), min(Int(@max_exponent), 0)) - @digits + 1 <= 2_000_000

// `digits` includes the one before the point, which binary formats don't store. It can be 1,000,000
// at most, and the exponents have to include one from -1,000,000 to 1,000,000.
pub fn FloatGrid.new(radix: i32, digits: i32, min_exponent: i32, max_exponent: i32) -> FloatGrid
    fails BadGrid {
  claim fails
    == (radix < 2
      or digits < 1
      or min_exponent > max_exponent
      or digits > 1_000_000
      or min_exponent > 1_000_000
      or max_exponent < -1_000_000)
  claim if succeeds {
    result == FloatGrid { radix, digits, min_exponent, max_exponent }
  }

  if radix < 2 { fail :radix_below_two }
  if digits < 1 or min_exponent > max_exponent { fail :no_values }
  if digits > float_limit { fail :too_many_digits }
  if min_exponent > float_limit { fail :exponents_too_high }
  if max_exponent < -float_limit { fail :exponents_too_low }
  FloatGrid { radix, digits, min_exponent, max_exponent }
}

pub fn FloatGrid.binary16() -> FloatGrid { binary_format(11, 15) }
pub fn FloatGrid.bfloat16() -> FloatGrid { binary_format(8, 127) }
pub fn FloatGrid.binary32() -> FloatGrid { binary_format(24, 127) }
pub fn FloatGrid.binary64() -> FloatGrid { binary_format(53, 1023) }

fn binary_format(digits: i32, max_exponent: i32) -> FloatGrid {
  require 1 <= digits <= 53, max_exponent >= 1

  FloatGrid { radix: 2, digits, min_exponent: 1 - max_exponent, max_exponent }
}

pub FloatGrid is Grid {
  spec fn has(self, point: Ratio) -> Bool {
    any exponent in Int(@min_exponent)..@max_exponent + 1 { @can_write(point, exponent) }
  }

  spec fn covers(self, value: Ratio) -> Bool { value.abs().is_at_most(@exact_largest()) }

  fn neighbors(self, value: Fraction) -> Neighbors fails OutOfRange {
    if value.is_zero() {
      proof @has_zero(value.exact())
      return Neighbors.on_grid(value)
    }

    exponent = @exponent_for(value.abs())

    @check_range(value, exponent)
    neighbors =
      neighbors_by_step(value, Fraction.zero(), Fraction.power(@radix, exponent - @digits + 1))
    proof {
      @has_step_neighbors(value.exact(), exponent, neighbors)
      @has_nothing_between(value.exact(), exponent, neighbors)
    }

    neighbors
  }
}

// Only a value near an end or past it pays for working out where that is, so a wide range costs
// nothing.
fn FloatGrid.check_range(self, value: Fraction, exponent: Int) fails OutOfRange {
  proved require @is_exponent_for(value.exact().abs(), exponent)
  claim succeeds == value.exact().abs().is_at_most(@exact_largest())
  claim if fails OutOfRange(problem) { @rightly_refuses(value, problem) }

  if exponent < @max_exponent {
    proof @lower_exponents_are_in_range(value.exact().abs(), exponent)
    return
  }

  if value.abs().compare(@largest()) > 0 {
    proof @has_nothing_beyond(value.exact())
    fail if value.is_negative() { :too_low(value) } else { :too_high(value) }
  }
}

// Whether a point can be written as ±d.dd…d × radix^exponent.
spec fn FloatGrid.can_write(self, point: Ratio, exponent: Int) -> Bool {
  is_on_step(point, whole(0), power(@radix, exponent - @digits + 1))
    and point.abs().is_below(power(@radix, exponent + 1))
}

spec fn FloatGrid.exact_largest(self) -> Ratio {
  power(@radix, @max_exponent + 1).minus(power(@radix, @max_exponent - @digits + 1))
}

// Returns the grid's highest value. Its lowest is the negative of that.
pub fn FloatGrid.largest(self) -> Fraction {
  claim result.exact().equals(@exact_largest())

  past_end = Int(@max_exponent) + 1
  Fraction.power(@radix, past_end).sub(Fraction.power(@radix, past_end - @digits))
}

// Whether this is the exponent of a positive number's first digit, or the nearest that the grid
// has.
spec fn FloatGrid.is_exponent_for(self, magnitude: Ratio, exponent: Int) -> Bool {
  @min_exponent <= exponent <= @max_exponent
    and (exponent == @min_exponent or power(@radix, exponent).is_at_most(magnitude))
    and (exponent == @max_exponent or magnitude.is_below(power(@radix, exponent + 1)))
}

fn FloatGrid.exponent_for(self, magnitude: Fraction) -> Int {
  claim @is_exponent_for(magnitude.exact(), result)

  // The estimate only saves time. The loops find the same answer wherever they start.
  bits = magnitude.numerator.magnitude.bit_length() - magnitude.denominator.magnitude.bit_length()
  var exponent =
    (F64(bits) / F64(@radix).log2()).floor().to_int_clamped(@min_exponent, @max_exponent)
  while exponent > @min_exponent and @is_below_power(magnitude, exponent) { exponent -= 1 }
  while exponent < @max_exponent and not @is_below_power(magnitude, exponent + 1) {
    invariant exponent == @min_exponent or power(@radix, exponent).is_at_most(magnitude.exact())

    exponent += 1
  }

  exponent
}

fn FloatGrid.is_below_power(self, magnitude: Fraction, exponent: Int) -> Bool {
  require @min_exponent <= exponent <= @max_exponent
  claim result == magnitude.exact().is_below(power(@radix, exponent))

  magnitude.compare(Fraction.power(@radix, exponent)) < 0
}
