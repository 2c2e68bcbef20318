// A claim says nothing of a call that never returns, so these show that the calls do.

test "over every string of 10 bits, a third goes up as near to a third of the time as it can" {
  results = round_alone_every_way(EvenGrid(Fraction(1)), Fraction(1, 3), 10)
  expect Fraction.sum(results) == Fraction(342)
}
