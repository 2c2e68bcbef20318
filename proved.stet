// This file is only here for its proofs. It has no "pub module" line, so users can't import it.
//
// These claims are about the harm that a user fears, and not about how the package avoids it. They
// use ByteBits, so they hold for every string of bits, fair or not.

import ./src/bits { ByteBits }
import ./src/even { EvenGrid, is_on_step, near_steps_are_equal, steps_add_up }
import ./src/floating { FloatGrid }
import ./src/fraction { Fraction, exact_sum }
import ./src/grid { Grid }
import ./src/ratio { whole }
import ./src/sequence { Sequence }

// Splitting a bill never loses or invents a cent: if the shares add up to a whole number of steps,
// the rounded shares add up to just the same.
pub fn split_bill(shares: [Fraction], step: Fraction, edit bits: ByteBits) -> List<Fraction> {
  claim if succeeds and is_on_step(exact_sum(shares), whole(0), step.exact()) {
    exact_sum(result).equals(exact_sum(shares))
  }

  rounded = Sequence.round_all(EvenGrid(step, Fraction.zero()), shares, edit bits)
  prove exact_sum(rounded[0..rounded.size]).is_near(exact_sum(shares[0..shares.size]), step.exact())
  proof if is_on_step(exact_sum(shares), whole(0), step.exact()) {
    steps_add_up(rounded, step.exact())
    near_steps_are_equal(exact_sum(rounded), exact_sum(shares), step.exact())
  }

  rounded
}

// However tiny a value is, rounding it to a float never turns a gain into a loss, or the reverse.
pub fn round_to_float(grid: FloatGrid, value: Fraction, edit bits: ByteBits) -> Fraction {
  claim if succeeds and value.exact().top >= 0 { result.exact().top >= 0 }
  claim if succeeds and value.exact().top <= 0 { result.exact().top <= 0 }

  proof grid.has_zero(whole(0))
  grid.round(value, edit bits)
}
