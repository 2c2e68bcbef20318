import random
import ./bits { ByteBits, OutOfBits }
import ./testing/odds { Bracket, expect_unbiased, expect_unbiased_wholes, long_odds, outcomes }

test "tiny updates add up, where rounding to the nearest step would lose them all" (seed: Int) {
  var sequence = Sequence(EvenGrid(Fraction(1))), rng = random.new(seed), total = Fraction(0)
  for _ in 0..300 {
    total = total.add(sequence.round(Fraction(1, 100), edit rng))
  }

  expect total == Fraction(3) and sequence.drift() == Fraction(0)
}

test "the drift is the error of the running total" (numerators: List<i8>, seed: Int) {
  step = Fraction(2, 5)
  var sequence = Sequence(EvenGrid(step, Fraction(1, 7)))
  var rng = random.new(seed)
  var error = Fraction(0)
  for at, numerator in numerators {
    value = Fraction(numerator, at + 1)
    error = error.add(sequence.round(value, edit rng)).sub(value)
    expect sequence.drift() == error and error.abs().compare(step) < 0
  }
}

type Twelfths = List<i8> where it.size <= 8

test "each value keeps its own odds" (twelfths: Twelfths) {
  // The grid is 1/12 + 3n/4, which is 1 + 9n in twelfths.
  grid = EvenGrid(Fraction(3, 4), Fraction(1, 12))
  brackets = twelfths.map(number => Bracket {
    below: Fraction(1 + 9 * (Int(number) - 1).floor_div(9), 12),
    value: Fraction(number, 12),
    above: Fraction(1 + 9 * (Int(number) - 1).ceil_div(9), 12),
  })

  expect_unbiased(brackets, outcomes((edit bits) => {
    var sequence = Sequence(grid)
    brackets.map(bracket => sequence.round(bracket.value, edit bits))
  }))
}

test "a value that's out of range isn't counted, and the total may pass the grid's end" {
  var sequence = Sequence(EvenGrid(Fraction(1), highest: Fraction(1))), bits = ByteBits([0])
  expect sequence.round(Fraction(3, 4), edit bits) == Fraction(1)
  expect sequence.round(Fraction(5, 4), edit bits) fails OutOfRange.too_high(_)
  expect sequence.drift() == Fraction(1, 4)
  expect sequence.round(Fraction(3, 4), edit bits) == Fraction(1)
}

test "a value that depends on an earlier result gives up its odds to keep the total" (byte: u8) {
  var sequence = Sequence(EvenGrid(Fraction(1))), bits = ByteBits([byte])
  first = sequence.round(Fraction(1, 2), edit bits)
  expect sequence.round(first.div(Fraction(2)), edit bits) == Fraction(0)
  expect sequence.drift() == if byte < 128 { Fraction(0) } else { Fraction(-1, 2) }
}

test "running out of bits changes no result, once more arrive" (rest: u8) {
  grid = EvenGrid(Fraction(1))
  var interrupted = Sequence(grid), first = ByteBits([0b0101_0101]), second = ByteBits([rest, 0])
  expect interrupted.round(Fraction(1, 3), edit first) fails OutOfBits {}

  var steady = Sequence(grid), both = ByteBits([0b0101_0101, rest, 0])
  for _ in 0..6 {
    expect interrupted.round(Fraction(1, 3), edit second) == steady.round(Fraction(1, 3), edit both)
  }
}

test "whatever the bits, every run of a list is within a step" (twelfths: Twelfths) {
  grid = EvenGrid(Fraction(5, 7))
  values = twelfths.map(number => Fraction(number, 12))
  for outcome in outcomes((edit bits) => Sequence.round_all(grid, values, edit bits)) {
    for end in 0..=values.size {
      for start in 0..end {
        error = Fraction.sum(outcome.values[start..end]).sub(Fraction.sum(values[start..end]))
        expect error.abs().compare(grid.step) < 0
      }
    }
  }
}

test "a list is rounded as a stream is" (twelfths: Twelfths, seed: Int) {
  grid = EvenGrid(Fraction(1))
  values = twelfths.map(number => Fraction(number, 12))
  var sequence = Sequence(grid), rng = random.new(seed), same_rng = random.new(seed)
  streamed = values.map(value => sequence.round(value, edit rng))
  expect Sequence.round_all(grid, values, edit same_rng) == streamed
}

test "a list is refused for its first value that's out of range" {
  grid = EvenGrid(Fraction(1), lowest: Fraction(0))
  var rng = random.new(1)
  values = [Fraction(1, 2), Fraction(-1, 2), Fraction(-5)]
  expect Sequence.round_all(grid, values, edit rng) fails OutOfRange.too_low(value)
    and value == values[1]
  expect Sequence.round_all(grid, [], edit rng) == []
}

test "odds that don't fit a machine's numbers are kept exactly, and so are those after them" {
  set_time_limit(120s)
  grid = EvenGrid(Fraction(1))
  odds = each(long_odds())
  values = [odds, Fraction(-1, 3), odds.neg()]
  expect_unbiased_wholes(values, (edit bits) => Sequence.round_all(grid, values, edit bits))
  expect_unbiased_wholes(values, (edit bits) => {
    var sequence = Sequence(grid)
    values.map(value => sequence.round(value, edit bits))
  })
}

test "the bits that a refused list has drawn stay used" {
  grid = EvenGrid(Fraction(1), lowest: Fraction(0))
  var bits = ByteBits([0])
  expect Sequence.round_all(
    grid,
    [Fraction(1, 2), Fraction(-1)],
    edit bits,
  ) fails OutOfRange.too_low(_)
  expect bits.used == 1
}
