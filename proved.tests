// A claim says nothing of a call that never returns, so these show that the calls do.

test "over every string of 10 bits, a third goes up as near to a third of the time as it can" {
  results = round_alone_every_way(EvenGrid(Fraction(1)), Fraction(1, 3), 10)
  expect Fraction.sum(results) == Fraction(342)
}

test "so does each third in a list, give or take one string" {
  thirds = List.filled(3, Fraction(1, 3))
  (at, ups) = each((0, 342), (1, 341), (2, 341))
  results = round_in_list_every_way(EvenGrid(Fraction(1)), thirds, at, 10)
  expect Fraction.sum(results) == Fraction(ups)
}

test "and each third in a tree" {
  third = Fraction(1, 3)
  tree: Nested = :group([:value(third), :group([]), Nested.group_of([third, third])])
  (at, ups) = each((0, 342), (1, 341), (2, 341))
  results = round_in_tree_every_way(EvenGrid(Fraction(1)), tree, at, 10)
  expect Fraction.sum(results) == Fraction(ups)
}
