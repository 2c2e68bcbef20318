import ./testing/odds { expect_rounds_among, long_odds }

test "a negative value's lower neighbor is the one further from zero" {
  neighbors = EvenGrid(Fraction(1, 10)).neighbors(Fraction(-1, 3))
  expect neighbors.below == Fraction(-4, 10) and neighbors.above == Fraction(-3, 10)
  expect neighbors.chance_up == Fraction(2, 3)
}

test "a grid with no ends has no limit on size or smallness" {
  (huge, tiny) = (Fraction.power(10, 500), Fraction.power(10, -500))
  neighbors = EvenGrid(Fraction(1)).neighbors(huge.add(tiny))
  expect neighbors.below == huge and neighbors.chance_up == tiny
}

test "a grid with ends rounds as a list of its values does" {
  // The origin needn't be between the ends.
  points = [-7, -3, 1, 5].map(sixths => Fraction(sixths, 6))[..each(1, 4)].list()
  grid = EvenGrid(Fraction(2, 3), Fraction(each(1, 13), 6), points.first(), points.last())
  expect_rounds_among(grid, points, Fraction(each(-24..=18), 18))
}

type Count = Int where 1 <= it <= 30

test "any step and origin do too" (
  step: (Count, Count),
  origin: i8,
  count: Count,
  value: (i8, Count),
) {
  (size, lowest) = (Fraction(step.0, step.1), Fraction(origin, 16))
  points = List.filled_by(count, n => lowest.add(size.mul(Fraction(n))))
  grid = EvenGrid(size, origin: lowest, lowest: lowest, highest: points.last())
  expect_rounds_among(grid, points, Fraction(value.0, value.1))
}

test "a grid may have just one end" {
  stock = EvenGrid(Fraction(1), lowest: Fraction(0))
  expect stock.neighbors(Fraction(-1, 1000)) fails :too_low(_)
  expect stock.neighbors(Fraction(Int.max_value(), 2)) succeeds

  debt = EvenGrid(Fraction(1), highest: Fraction(0))
  expect debt.neighbors(Fraction(1, 1000)) fails :too_high(_)
  expect debt.neighbors(Fraction(Int.min_value(), 3)) succeeds
}

test "a grid that makes no sense is refused" {
  expect EvenGrid(Fraction(each(0, -1))) fails :step_not_positive
  expect EvenGrid(Fraction(2), lowest: Fraction(1)) fails :end_between_steps(_)
  expect EvenGrid(Fraction(2), Fraction(1), highest: Fraction(4)) fails :end_between_steps(_)
  expect EvenGrid(Fraction(2), lowest: Fraction(4), highest: Fraction(2)) fails :no_values
}

test "odds that don't fit a machine's numbers are kept exactly" {
  (low, step) = (Fraction(each(-1, 1), 3), Fraction(2, 3))
  value = low.add(step.mul(each(long_odds())))
  expect_rounds_among(EvenGrid(step, low), [low, low.add(step)], value)
}
