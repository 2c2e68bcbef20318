// Helpers that work out a rounding's odds by trying every string of bits, with no sampling error.

import ../bits { BitSource, OutOfBits }
import ../fraction { Fraction }
import ../grid { Grid, OutOfRange }

// Some odds, such as 1/3, leave a string of any length unsettled, so a search has to stop. It goes
// this far past the bits that the odds take to write, which sets apart even the tiniest from 0.
const spare_bits = 40

pub fn depth_for(odds: [Fraction]) -> Int {
  spare_bits + odds.sum(chance => chance.denominator.magnitude.bit_length())
}

// Odds that are tiny, middling or nearly certain, with denominators on each side of the sizes that
// a machine's numbers hold.
pub fn long_odds() -> List<Fraction> {
  var odds = List<Fraction>()
  for bits in [32, 53, 63, 64, 128] {
    for nudge in [-1, 0, 1] {
      tiny = Fraction(1).div(Fraction.power(2, bits).add(Fraction(nudge)))
      odds.extend([tiny, Fraction(1, 2).add(tiny), Fraction(1).sub(tiny)])
    }
  }

  odds
}

pub data FixedBits { bits: List<Bool>, used: Size = 0 }

pub FixedBits is BitSource {
  fn next_bit(edit self) -> Bool fails OutOfBits {
    bit = @bits.get(@used) else fail OutOfBits {}
    @used += 1
    bit
  }
}

// What one string of bits leads to, and the chance that fair bits start with that string.
pub data Outcome { values: List<Fraction>, chance: Fraction, bit_count: Int }

pub fn outcomes(
  round: fn(edit FixedBits) -> List<Fraction> fails OutOfRange | OutOfBits,
  max_bits: Int = spare_bits,
) -> List<Outcome> {
  var found = List<Outcome>(), pending: List<List<Bool>> = [[]]
  while pending.pop() is some(prefix) {
    var bits = FixedBits { bits: prefix }
    values = round(edit bits) catch OutOfBits {} {
      if prefix.size < max_bits { pending.extend([prefix + [false], prefix + [true]]) }
      continue
    }

    found.push(Outcome { values, chance: Fraction.power(2, -prefix.size), bit_count: bits.used })
  }

  found
}

// A value and the grid values on each side of it, as a test has worked them out for itself.
pub data Bracket { below: Fraction, value: Fraction, above: Fraction }

// Expects each value to become one of its neighbors, with the odds that average out to it.
pub fn expect_unbiased(brackets: [Bracket], found: [Outcome], max_bits: Int = spare_bits) {
  expect found.all(outcome => outcome.values.size == brackets.size)
  unsettled = Fraction(1).sub(chance_that(found, _ => true))
  expect unsettled.compare(Fraction(brackets.size).mul(Fraction.power(2, -max_bits))) <= 0

  // A value takes two bits at most on average, and none if it's on the grid.
  average_bits = Fraction.sum(found.map(outcome => outcome.chance.mul(Fraction(outcome.bit_count))))
  off_grid = brackets.count(bracket => bracket.below != bracket.above)
  expect average_bits.compare(Fraction(2 * off_grid)) <= 0

  for at, bracket in brackets {
    Bracket { below, value, above } = bracket
    expect found.all(outcome => outcome.values[at] == below or outcome.values[at] == above)
    if below == above { continue }

    // Neither side may get more than its share, so each is short by `unsettled` at most.
    fair = value.sub(below).div(above.sub(below))
    up = chance_that(found, values => values[at] == above)
    down = chance_that(found, values => values[at] == below)
    expect up.compare(fair) <= 0 and down.compare(Fraction(1).sub(fair)) <= 0
  }
}

fn chance_that(found: [Outcome], holds: fn([Fraction]) -> Bool) -> Fraction {
  var chance = Fraction(0)
  for outcome in found {
    if holds(outcome.values) { chance = chance.add(outcome.chance) }
  }

  chance
}

// Expects a grid to round a value as a plain search through all of its points says that it should.
pub fn expect_rounds_among(grid: any Grid, points: [Fraction], value: Fraction) {
  var below: Fraction? = none, above: Fraction? = none
  for point in points {
    if point.compare(value) <= 0 and point.compare(below else point) >= 0 { below = point }
    if point.compare(value) >= 0 and point.compare(above else point) <= 0 { above = point }
  }

  var no_bits = FixedBits { bits: [] }
  match (below, above) {
    (none, _) =>
      expect grid.round(value, edit no_bits) fails OutOfRange.too_low(refused) and refused == value
    (_, none) =>
      expect grid.round(value, edit no_bits) fails OutOfRange.too_high(refused) and refused == value
    (some(low), some(high)) => {
      if low == high { expect grid.round(value, edit no_bits) == value }
      depth = depth_for(if low == high { [] } else { [value.sub(low).div(high.sub(low))] })
      found = outcomes((edit bits) => [grid.round(value, edit bits)], depth)
      expect_unbiased([Bracket { below: low, value, above: high }], found, depth)
    }
  }
}

// Expects each value to become a whole number with its exact odds, however long those are.
pub fn expect_unbiased_wholes(
  values: [Fraction],
  round: fn(edit FixedBits) -> List<Fraction> fails OutOfRange | OutOfBits,
) {
  brackets = values.map(value => Bracket {
    below: Fraction.from_integer(value.floor()),
    value,
    above: Fraction.from_integer(value.neg().floor().neg()),
  })

  depth = depth_for(values)
  expect_unbiased(brackets, outcomes(round, depth), depth)
}
