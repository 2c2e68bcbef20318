// The rational numbers that claims are written in. None of this is compiled.
//
// These are the schoolbook definitions. A Ratio isn't kept in lowest terms, so compare two with
// `equals`, and not with `==`.

import big

pub spec data Ratio { top: Int, bottom: Int } where bottom > 0

pub spec fn whole(number: Int) -> Ratio { Ratio { top: number, bottom: 1 } }

pub spec fn Ratio.equals(self, other: Ratio) -> Bool { @top * other.bottom == other.top * @bottom }

pub spec fn Ratio.is_below(self, other: Ratio) -> Bool { @top * other.bottom < other.top * @bottom }

pub spec fn Ratio.is_at_most(self, other: Ratio) -> Bool {
  @top * other.bottom <= other.top * @bottom
}

pub spec fn Ratio.plus(self, other: Ratio) -> Ratio {
  Ratio { top: @top * other.bottom + other.top * @bottom, bottom: @bottom * other.bottom }
}

pub spec fn Ratio.minus(self, other: Ratio) -> Ratio {
  Ratio { top: @top * other.bottom - other.top * @bottom, bottom: @bottom * other.bottom }
}

pub spec fn Ratio.times(self, other: Ratio) -> Ratio {
  Ratio { top: @top * other.top, bottom: @bottom * other.bottom }
}

pub spec fn Ratio.abs(self) -> Ratio { Ratio { top: max(@top, -@top), bottom: @bottom } }

pub spec fn power(base: Int, exponent: Int) -> Ratio {
  require base > 0

  Ratio { top: big.power(base, exponent), bottom: big.power(base, -exponent) }
}

pub proof fn order_is_transitive(a: Ratio, b: Ratio, c: Ratio) {
  claim if a.is_at_most(b) and b.is_at_most(c) { a.is_at_most(c) }
  claim if a.is_at_most(b) and b.is_below(c) { a.is_below(c) }
  claim if a.is_below(b) and b.is_at_most(c) { a.is_below(c) }
}
