// A random number from 0 to 1, whose binary digits are only drawn when a comparison needs them.
//
// No fixed count of bits can give odds of exactly 1/3. The endless digits of a Threshold can, and a
// comparison looks at no more than two of them on average.

import big { Integer }
import ./bits { BitSource, first_digit, later_digits }
import ./fraction { Fraction }
import ./ratio { Ratio, whole }

// The digits so far put the number between `digits / scale` and `(digits + 1) / scale`.
pub type Threshold { digits: Integer, scale: Integer }
  claim 0 <= @digits.value() < @scale.value()

pub spec fn Threshold.low(self) -> Ratio { Ratio { top: @digits.value(), bottom: @scale.value() } }

pub spec fn Threshold.high(self) -> Ratio {
  Ratio { top: @digits.value() + 1, bottom: @scale.value() }
}

// Whether the number is known to lie between two others.
pub spec fn Threshold.is_between(self, low: Ratio, high: Ratio) -> Bool {
  low.is_at_most(@low()) and @high().is_at_most(high)
}

// Whether the digits so far, followed by the bits to come, are this number's.
pub spec fn Threshold.spells<B: BitSource>(self, bits: B, number: Ratio) -> Bool {
  @allows(number) and bits.spells(@undrawn_part(number))
}

// Whether a number begins with the digits so far.
pub spec fn Threshold.allows(self, number: Ratio) -> Bool {
  @low().is_at_most(number) and number.is_below(@high())
}

// What's left of a number once the digits so far are dropped, and the rest have moved up.
pub spec fn Threshold.undrawn_part(self, number: Ratio) -> Ratio {
  Ratio {
    top: number.top * @scale.value() - @digits.value() * number.bottom,
    bottom: number.bottom,
  }
}

pub fn Threshold.new() -> Threshold {
  claim result.low() == whole(0) and result.high() == whole(1)

  Threshold { digits: Integer.from_int(0), scale: Integer.from_int(1) }
}

// Returns true if the number is below `limit`, which for a new Threshold has a chance of exactly
// `limit`. The digits are kept, even if `bits` fails, so all the answers are about one number.
pub fn Threshold.is_below<B: BitSource>(edit self, limit: Fraction, edit bits: B) -> Bool
    fails B.Failure {
  claim @is_between((old self).low(), (old self).high())
  claim if succeeds {
    if result { @high().is_at_most(limit.exact()) } else { limit.exact().is_at_most(@low()) }
  }

  // The bits that are drawn become its digits, so the answer is about the number that they spell.
  claim every number: Ratio {
    if (old self).spells(old bits, number) {
      @spells(bits, number) and if succeeds { result == number.is_below(limit.exact()) }
    }
  }

  @is_below_quotient(limit.numerator, limit.denominator, edit bits)
}

// The same, for a limit that needn't be in lowest terms, which take long to find for long numbers.
pub fn Threshold.is_below_quotient<B: BitSource>(
  edit self,
  top: Integer,
  bottom: Integer,
  edit bits: B,
) -> Bool fails B.Failure {
  proved require bottom.value() > 0
  spec limit = Ratio { top: top.value(), bottom: bottom.value() }

  claim @is_between((old self).low(), (old self).high())
  claim if succeeds {
    if result { @high().is_at_most(limit) } else { limit.is_at_most(@low()) }
  }

  claim every number: Ratio {
    if (old self).spells(old bits, number) {
      @spells(bits, number) and if succeeds { result == number.is_below(limit) }
    }
  }

  loop {
    invariant every number: Ratio {
      if (old self).spells(old bits, number) { @spells(bits, number) }
    }

    if @known_below(top, bottom) is some(answer) { return answer }
    @add_digit(bits.next_bit())
  }
}

// Returns none if the digits so far don't settle whether the number is below `top / bottom`.
fn Threshold.known_below(self, top: Integer, bottom: Integer) -> Bool? {
  proved require bottom.value() > 0
  spec limit = Ratio { top: top.value(), bottom: bottom.value() }

  claim (result == true) == @high().is_at_most(limit)
  claim (result == false) == limit.is_at_most(@low())

  scaled_limit = top.mul(@scale)
  scaled_low = @digits.mul(bottom)
  if scaled_limit.compare(scaled_low) <= 0 { return false }
  if scaled_low.add(bottom).compare(scaled_limit) <= 0 { return true }
  none
}

fn Threshold.add_digit(edit self, digit: Bool) {
  // Each digit chooses one half of what was still possible.
  spec low = (old self).low()
  spec high = (old self).high()
  spec middle = low.plus(high).times(Ratio { top: 1, bottom: 2 })

  claim @low().equals(if digit { middle } else { low })
  claim @high().equals(if digit { high } else { middle })
  claim @is_between(low, high)
  claim every number: Ratio {
    if (old self).allows(number) and digit == first_digit((old self).undrawn_part(number)) {
      @allows(number) and @undrawn_part(number) == later_digits((old self).undrawn_part(number))
    }
  }

  @digits = @digits.mul_int(2).add_int(if digit { 1 } else { 0 })
  @scale = @scale.mul_int(2)
}
