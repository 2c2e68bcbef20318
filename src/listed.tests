import ./testing/odds { expect_rounds_among }

test "a value goes to the nearer neighbor more often" {
  coins = ListedGrid([Fraction(25), Fraction(1), Fraction(10), Fraction(5)])
  neighbors = coins.neighbors(Fraction(13))
  expect neighbors.below == Fraction(10) and neighbors.above == Fraction(25)
  expect neighbors.chance_up == Fraction(1, 5)
}

test "a list may be unsorted, repeat itself or have one value" {
  numbers = each<List<Int>>([4], [4, 4], [5, -1, 2, -1, 5, 0, 2])
  points = numbers.map(number => Fraction(number))
  expect_rounds_among(ListedGrid(points), points, Fraction(each(-6..=18), 3))
}

test "any list rounds as a plain search says" (sevenths: List<i8>, twentyfirsts: i8) {
  points = sevenths.map(number => Fraction(number, 7))
  if points.is_empty() { return }
  expect_rounds_among(ListedGrid(points), points, Fraction(twentyfirsts, 21))
}

expect ListedGrid([]) fails :no_values

test "a value between two points that are very far apart keeps its odds" {
  points = [Fraction(0), Fraction.power(10, 30)]
  value = each(Fraction(1), Fraction.power(7, 35), points[1].sub(Fraction(1)))
  expect_rounds_among(ListedGrid(points), points, value)
}
