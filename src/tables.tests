fn fractions(numerators: [Int], denominator: Int = 1) -> List<Fraction> {
  numerators.map(numerator => Fraction(numerator, denominator))
}

fn table_of(numerators: [List<Int>], denominator: Int = 1) -> Table {
  Table(numerators.map(row => fractions(row, denominator)))
}

test "a table's totals are the sums of its cells" {
  cells = table_of([[3, -1], [0, 7]])
  expect cells.row_totals() == fractions([2, 7])
  expect cells.column_totals() == fractions([3, 6])
  expect cells.total() == Fraction(9)

  wide = table_of([[1, 2, 4], [8, 16, 32]], 3)
  expect wide.row_totals() == fractions([7, 56], 3)
  expect wide.column_totals() == fractions([9, 18, 36], 3)
  expect wide.total() == Fraction(21)
}

test "a table with no cells has a total of 0 for each row, and no columns" {
  height = each(0, 2)
  empty = Table(List.filled(height, List<Fraction>()))
  expect empty.row_totals() == List.filled(height, Fraction(0))
  expect empty.column_totals() == [] and empty.total() == Fraction(0)
}

test "rows of different lengths are refused for the first that differs from the top one" {
  expect table_of([[0, 13], [2, 7], [2], []]) fails UnevenRow(short)
    and short == UnevenRow { index: 2, size: 1, top_size: 2 }
    and "{short}" == "row 3 has 1 cell, but the top row has 2"
  expect table_of([[], [1, 2], [3, 4]]) fails UnevenRow { index: 1, size: 2, top_size: 0 }
}
