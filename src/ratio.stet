// The rational numbers that claims are written in. None of this is compiled.
//
// These are the schoolbook definitions. A Ratio isn't kept in lowest terms, so compare two with
// `equals`, and not with `==`.

part proofs/ratio

import big

pub spec data Ratio { top: Int, bottom: Int } where bottom > 0

// `any n: Int` would only cover 64 bits, and `any n: Whole` has no limit.
pub spec data Whole { value: Int }

pub spec fn whole(number: Int) -> Ratio { Ratio { top: number, bottom: 1 } }

pub spec fn Ratio.equals(self, other: Ratio) -> Bool { @top * other.bottom == other.top * @bottom }

pub spec fn Ratio.is_below(self, other: Ratio) -> Bool { @top * other.bottom < other.top * @bottom }

pub spec fn Ratio.is_at_most(self, other: Ratio) -> Bool {
  @top * other.bottom <= other.top * @bottom
}

// Whether a number is from 0 to 1, and isn't 1, as a chance of going up or a random number is.
pub spec fn Ratio.is_in_unit(self) -> Bool { 0 <= @top < @bottom }

pub spec fn Ratio.plus(self, other: Ratio) -> Ratio {
  Ratio { top: @top * other.bottom + other.top * @bottom, bottom: @bottom * other.bottom }
}

pub spec fn Ratio.minus(self, other: Ratio) -> Ratio {
  Ratio { top: @top * other.bottom - other.top * @bottom, bottom: @bottom * other.bottom }
}

pub spec fn Ratio.times(self, other: Ratio) -> Ratio {
  Ratio { top: @top * other.top, bottom: @bottom * other.bottom }
}

pub spec fn Ratio.abs(self) -> Ratio { Ratio { top: max(@top, -@top), bottom: @bottom } }

// Whether two numbers are less than `distance` apart.
pub spec fn Ratio.is_near(self, other: Ratio, distance: Ratio) -> Bool {
  @minus(other).abs().is_below(distance)
}

pub spec fn power(base: Int, exponent: Int) -> Ratio {
  require base > 0

  Ratio { top: big.power(base, exponent), bottom: big.power(base, -exponent) }
}
