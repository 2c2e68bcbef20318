// Rounds long lists with the built package, a value at a time, as batches and as sequences, and
// prints how long each took.

import dither { ByteBits, EvenGrid, FloatGrid, Fraction, Grid, ListedGrid, Sequence }
import random
import ./helpers/checks { timed, verify, verify_error }

const count = 200_000

fn main() {
  var rng = random.new(1)
  values = List.filled_by(count, _ => Fraction(rng.below(1_000_000), 1 + rng.below(12)))
  cents = EvenGrid(Fraction(1, 100))

  // Each limit is six standard deviations or more of an unbiased total's error.
  timed("even grid", () => round_each(cents, values, Fraction(15), edit rng))
  timed("bfloat16", () => round_each(FloatGrid.bfloat16(), values, Fraction(2_000_000), edit rng))
  timed("listed grid", () => {
    grid = ListedGrid(List.filled_by(100_001, n => Fraction(10 * (n * 7919 % 100_001))))
    round_each(grid, values, Fraction(15_000), edit rng)
  })

  timed("batch in bfloat16", () => {
    var bits = ByteBits(rng.bytes(count))
    results = FloatGrid.bfloat16().round_batch(values, edit bits)
    verify("the count of bits, {bits.used}", bits.used == 8 * count)
    check_near(Fraction.sum(results), Fraction.sum(values), Fraction(2_000_000))
  })

  // Each value reads all of the batch's bytes, and then the one after them sends it up.
  timed("batch of 2,000 whose bytes all tie", () => {
    var bits = ByteBits(List.filled(2_000, u8(85)) + [0])
    results = cents.round_batch(List.filled(2_000, Fraction(10, 3)), edit bits)
    check_near(Fraction.sum(results), Fraction(6_680), cents.step)
  })

  timed("sequence", () => round_together(cents, values, edit rng))

  // What's owed has the least common multiple of all the denominators, which gets to 43,000 bits.
  timed("30,000 different denominators", () => {
    round_together(cents, List.filled_by(30_000, n => Fraction(1, n + 1)), edit rng)
  })

  timed("the drift after each of those", () => {
    var sequence = Sequence(cents)
    for n in 1..=30_000 {
      _ = sequence.round(Fraction(1, n), edit rng)
      verify_error(sequence.drift(), cents.step)
    }
  })
}

fn round_each(grid: any Grid, values: [Fraction], limit: Fraction, edit rng: random.Rng) {
  results = values.map(value => grid.round(value, edit rng))
  check_near(Fraction.sum(results), Fraction.sum(values), limit)
}

fn round_together(grid: EvenGrid, values: [Fraction], edit rng: random.Rng) {
  results = Sequence.round_all(grid, values, edit rng)
  check_near(Fraction.sum(results), Fraction.sum(values), grid.step)
}

fn check_near(total: Fraction, truth: Fraction, limit: Fraction) {
  verify_error(total.sub(truth), limit)
}
