// A claim says nothing of a call that never returns, so these show that the calls do.

test "over every string of 10 bits, a third goes up as near to a third of the time as it can" {
  results = round_alone_every_way(EvenGrid(Fraction(1)), Fraction(1, 3), 10)
  expect Fraction.sum(results) == Fraction(342)
}

test "so does each third in a list, give or take one string" {
  thirds = List.filled(3, Fraction(1, 3))
  (at, ups) = each((0, 342), (1, 341), (2, 341))
  results = round_in_list_every_way(EvenGrid(Fraction(1)), thirds, at, 10)
  expect Fraction.sum(results) == Fraction(ups)
}

test "and each third in a tree" {
  third = Fraction(1, 3)
  tree: Nested = :group([:value(third), :group([]), Nested.group_of([third, third])])
  (at, ups) = each((0, 342), (1, 341), (2, 341))
  results = round_in_tree_every_way(EvenGrid(Fraction(1)), tree, at, 10)
  expect Fraction.sum(results) == Fraction(ups)
}

test "a bill adds up on a grid that has ends, and whose origin isn't 0" (byte: u8) {
  grid = EvenGrid(Fraction(5), origin: Fraction(20), lowest: Fraction(10), highest: Fraction(50))
  var bits = ByteBits([byte, 0])
  shares = split_bill(List.filled(3, Fraction(100, 3)), grid, edit bits)
  expect shares.sorted_by(share => "{share}") == [Fraction(30), Fraction(35), Fraction(35)]
}

test "a partner's pay to date is exact after three months of thirds" (byte: u8) {
  payroll = Table(List.filled(4, List.filled(3, Fraction(100, 3))))
  var bits = ByteBits([byte, byte, 0, 0, 0])
  paid = pay_to_date(payroll, EvenGrid(Fraction(1, 100)), 2, each(0..3), edit bits)
  expect paid == Fraction(100)
}

test "over every way that a table's gambles can go, a cell averages its value" {
  cells = Table([[1, -5, 14], [9, 3, 20]].map(row => row.map(top => Fraction(top, 7))))
  (row, column) = (each(0..2), each(0..3))
  average = average_in_table(cells, EvenGrid(Fraction(1, 2), Fraction(1)), row, column)
  expect average == cells.rows[row][column]
}

test "two runs agree about a value whose byte ties, though the one before it only ties in one" {
  (third, grid) = (Fraction(1, 3), EvenGrid(Fraction(1)))
  (last, expected) = each((u8(0), Fraction(1)), (u8(255), Fraction(0)))
  var bits = ByteBits([85, 85, last])
  expect compare_runs(grid, [third, third], [Fraction(5), third], 1, bits) == (expected, expected)
  expect round_by_own_byte(grid, [third, third, third], 2, edit bits) == expected
}
