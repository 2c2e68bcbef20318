// A short way for a test to write a list of fractions.

import ../fraction { Fraction }

pub fn fractions(numerators: [Int], denominator: Int = 1) -> List<Fraction> {
  numerators.map(numerator => Fraction(numerator, denominator))
}
