import random
import ./bits { ByteBits, OutOfBits }
import ./testing/fractions { fractions }
import ./testing/odds { Bracket, expect_unbiased, outcomes }
import ./testing/table_totals { expect_table_totals_near }

fn table_of(numerators: [List<Int>], denominator: Int = 1) -> Table {
  Table(numerators.map(row => fractions(row, denominator)))
}

test "a table's totals are the sums of its cells" {
  cells = table_of([[3, -1], [0, 7]])
  expect cells.row_totals() == fractions([2, 7])
  expect cells.column_totals() == fractions([3, 6])
  expect cells.total() == Fraction(9)

  wide = table_of([[1, 2, 4], [8, 16, 32]], 3)
  expect wide.row_totals() == fractions([7, 56], 3)
  expect wide.column_totals() == fractions([9, 18, 36], 3)
  expect wide.total() == Fraction(21)
}

test "a table with no cells has a total of 0 for each row, and no columns" {
  height = each(0, 2)
  empty = Table(List.filled(height, List<Fraction>()))
  expect empty.row_totals() == List.filled(height, Fraction(0))
  expect empty.column_totals() == [] and empty.total() == Fraction(0)
}

test "rows of different lengths are refused for the first that differs from the top one" {
  expect table_of([[0, 13], [2, 7], [2], []]) fails UnevenRow(short)
    and short == UnevenRow { index: 2, size: 1, top_size: 2 }
    and "{short}" == "row 3 has 1 cell, but the top row has 2"
  expect table_of([[], [1, 2], [3, 4]]) fails UnevenRow { index: 1, size: 2, top_size: 0 }
}

const wholes = EvenGrid(Fraction(1))
const cents = EvenGrid(Fraction(1, 100))
const fives = EvenGrid(Fraction(5), Fraction(2), lowest: Fraction(-8), highest: Fraction(12))

// Tries every string of bits, and expects exact odds and close totals. Returns each table that came
// out, with its cells read row by row.
fn roundings(cells: Table, grid: EvenGrid) -> List<List<Fraction>> {
  found = outcomes((edit bits) => {
    rounded = cells.round(grid, edit bits)
    expect_table_totals_near(rounded.rows, cells.rows, grid.step)
    rounded.rows.join([])
  })

  expect_unbiased(cells.rows.join([]).map(value => bracket(value, grid)), found)
  Set.of(found.map(outcome => outcome.values)).keys().sorted_by(values => "{values}")
}

fn bracket(value: Fraction, grid: EvenGrid) -> Bracket {
  steps = Fraction.from_integer(value.sub(grid.origin).div(grid.step).floor())
  below = grid.origin.add(steps.mul(grid.step))
  Bracket { below, value, above: if below == value { below } else { below.add(grid.step) } }
}

test "a square of thirds keeps its totals, and has its diagonal a third of the time" {
  cells = table_of([[1, 2], [2, 1]], 3)
  expect roundings(cells, wholes) == [fractions([0, 1, 1, 0]), fractions([1, 0, 0, 1])]

  var bits = ByteBits([each(u8(0), 255)]), no_bits = ByteBits([])
  for version in [cells, cells.round(wholes, edit bits)] {
    expect version.row_totals() == fractions([1, 1]) and version.total() == Fraction(2)
    expect version.column_totals() == fractions([1, 1])
  }

  expect cells.round(wholes, edit no_bits) fails OutOfBits {}
}

test "three partners are level after every third month" (seed: Int) {
  var rng = random.new(seed), pay = fractions([0, 0, 0])
  months = table_of(List.filled(120, [100, 100, 100]), 3).round(cents, edit rng)
  for month, row in months.rows {
    expect row.count(share => share == Fraction(3334, 100)) == 1
    expect row.count(share => share == Fraction(3333, 100)) == 2
    for partner, share in row { pay[partner] = pay[partner].add(share) }
    if month % 3 == 2 { expect pay == List.filled(3, Fraction(100 * (month + 1), 3)) }
  }

  expect months.column_totals() == fractions([4000, 4000, 4000])
}

test "two rows of halves are opposites, and neither gets ahead" {
  expect roundings(table_of([[1, 1, 1, 1], [1, 1, 1, 1]], 2), wholes) == [
    fractions([0, 1, 0, 1, 1, 0, 1, 0]),
    fractions([0, 1, 1, 0, 1, 0, 0, 1]),
    fractions([1, 0, 0, 1, 0, 1, 1, 0]),
    fractions([1, 0, 1, 0, 0, 1, 0, 1]),
  ]
}

test "halves that share no row or column still keep the total of whole rows" {
  expect roundings(table_of([[1, 0, 0], [0, 1, 0], [0, 0, 1]], 2), wholes) == [
    fractions([0, 0, 0, 0, 1, 0, 0, 0, 0]),
    fractions([0, 0, 0, 0, 1, 0, 0, 0, 1]),
    fractions([1, 0, 0, 0, 0, 0, 0, 0, 0]),
    fractions([1, 0, 0, 0, 0, 0, 0, 0, 1]),
  ]
}

// Users keep their bytes to repeat a rounding, so the order of the gambles mustn't change.
test "known bytes give a known table, whether it's wide, tall or square" {
  (sevenths, expected, used) = each<(List<List<Int>>, List<List<Int>>, Int)>(
    ([[1, 2, 3], [4, 5, 6]], [[0, 0, 1], [0, 1, 1]], 11),
    ([[1, 4], [2, 5], [3, 6]], [[0, 0], [0, 1], [1, 1]], 11),
    ([[1, 2, 3], [4, 5, 6], [2, 4, 1]], [[0, 1, 0], [1, 0, 1], [0, 1, 0]], 13),
  )

  var bits = ByteBits([90, 195, 150])
  expect table_of(sevenths, 7).round(wholes, edit bits) == table_of(expected)
  expect bits.used == used
}

test "a grid may have any origin, and a total may pass its end" {
  found = roundings(table_of([[-4, 12], [8, 12]]), fives)
  expect found == [fractions([-3, 12, 7, 12]), fractions([-8, 12, 12, 12])]
  for values in found {
    expect Table([values[..2], values[2..]]).column_totals() == fractions([4, 24])
  }
}

test "a table is refused for its first cell that's out of range, and draws no bits" {
  var bits = ByteBits(List.filled(each(0, 8), u8(0)))
  expect table_of([[0, 13], [-9, 0]]).round(fives, edit bits) fails OutOfRange.too_high(high)
    and high == Fraction(13)

  // A wide table is rounded column by column, but is still read row by row.
  expect table_of([[0, 0, -9], [13, 0, 0]]).round(fives, edit bits) fails OutOfRange.too_low(low)
    and low == Fraction(-9)
  expect table_of([[0, 0], [0, 0], [0, 13]]).round(fives, edit bits) fails OutOfRange.too_high(_)
  expect bits.used == 0
}

test "a table that has nothing to round comes back as it is, with no bits" {
  cells = each(table_of([]), table_of([[], []]), table_of([[3, -1], [0, 7]]))
  var no_bits = ByteBits([])
  expect cells.round(wholes, edit no_bits) == cells
}

// Returns a table of negative and positive values, of which about `sparseness` in 4 are on the
// grid.
fn random_table(
  height: Int,
  width: Int,
  grid: EvenGrid,
  sparseness: Int,
  edit rng: random.Rng,
) -> Table {
  Table(List.filled_by(height, _ => List.filled_by(width, _ => {
    denominator = if rng.below(4) < sparseness { 1 } else { 2 + rng.below(6) }
    grid.origin.add(Fraction(rng.below(101) - 50, denominator).mul(grid.step))
  })))
}

type Length = Int where 0 <= it <= 12
type Sparseness = Int where 0 <= it <= 3

test "any table keeps its totals close, and its cells at their neighbors" (
  height: Length,
  width: Length,
  sparseness: Sparseness,
  seed: Int,
) {
  grid = EvenGrid(Fraction(3, 4), Fraction(-1, 7))
  var rng = random.new(seed)
  cells = random_table(height, width, grid, sparseness, edit rng)
  rounded = cells.round(grid, edit rng)
  expect_table_totals_near(rounded.rows, cells.rows, grid.step)
  for i, row in cells.rows {
    for j, value in row {
      Bracket { below, above, .. } = bracket(value, grid)
      expect [below, above].has(rounded.rows[i][j])
    }
  }
}

test "bits that are all the same keep the totals close too" (sparseness: Sparseness, seed: Int) {
  var rng = random.new(seed), bits = ByteBits(List.filled(1000, each(u8(0), 255)))
  cells = random_table(7, 8, wholes, sparseness, edit rng)
  expect_table_totals_near(cells.round(wholes, edit bits).rows, cells.rows, wholes.step)
}

test "too few bytes run out, and any that are enough give the same table" (seed: Int) {
  var rng = random.new(seed)
  cells = random_table(4, 5, wholes, 0, edit rng)
  bytes = List.filled_by(100, _ => u8(rng.below(256)))
  var all_bits = ByteBits(bytes)
  expected = cells.round(wholes, edit all_bits)
  needed = all_bits.used.ceil_div(8)
  for size in 0..=needed + 1 {
    var bits = ByteBits(bytes[..size])
    if size < needed {
      expect cells.round(wholes, edit bits) fails OutOfBits {}
    } else {
      expect cells.round(wholes, edit bits) == expected and bits.used == all_bits.used
    }
  }
}

test "the check that ends a rounding refuses each kind of total that's a step out" {
  // Only the total that's named is a whole step out, and the errors are in quarters of one.
  errors: List<List<Int>> = each(
    [[2, 2, -2], [-2, -2, 2]],           // a row's running total
    [[2, -2], [2, -2], [-2, 2]],         // a column's running total
    [[2, 0, 0], [0, 0, 2], [0, -2, 0]],  // the first two rows
    [[2, 0, 0], [0, 0, -2], [0, 2, 0]],  // the first two columns
    [[2, 0], [0, 2]],                    // the grand total
  )

  zeros = table_of(errors.map(row => row.map(_ => 0)))
  wrong = table_of(errors, each(4, -4))
  expect not wrong.adds_up_like(zeros, Fraction(1))
  expect wrong.adds_up_like(zeros, Fraction(1001, 1000))
}
