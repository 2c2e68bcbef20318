// These follow every gamble both ways, so the odds that they find are exact.

import ./testing/odds { long_odds }
import ./testing/table_totals { expect_table_totals_near }

// One way for the gambles to go: each cell's result, as 0 or 1, and the chance of getting there.
data Ending { cells: List<List<Fraction>>, chance: Fraction, gamble_count: Int }

fn endings(take sweep: Sweep, chance: Fraction, gamble_count: Int) -> List<Ending> {
  gamble = sweep.next_gamble() else return [Ending { cells: sweep.results(), chance, gamble_count }]
  [true, false].flat_map(is_won => {
    var after = copy sweep
    after.settle(gamble, is_won)
    odds = Fraction.from_integers(
      if is_won { gamble.fall } else { gamble.rise },
      gamble.rise.add(gamble.fall),
    )
    endings(after, chance.mul(odds), gamble_count + 1)
  })
}

fn expect_unbiased_and_near(chances: [List<Fraction>]) {
  found = endings(Sweep(chances, EvenGrid(Fraction(1))), Fraction(1), 0)
  expect Fraction.sum(found.map(ending => ending.chance)) == Fraction(1)
  for i, row in chances {
    for j, chance in row {
      expect Fraction.sum(found.map(ending => ending.chance.mul(ending.cells[i][j]))) == chance
    }
  }

  // A gamble takes two bits at most on average, and so a cell that's off the grid does too.
  off_grid = chances.sum(row => row.count(chance => not chance.is_zero()))
  for ending in found {
    expect_table_totals_near(ending.cells, chances, Fraction(1))
    expect ending.gamble_count <= off_grid
  }
}

// Reads a number's digits in base `denominator` as the numerators of a table's cells.
fn numbered_table(number: Int, height: Int, width: Int, denominator: Int) -> List<List<Fraction>> {
  List.filled_by(height, i => List.filled_by(width, j => {
    Fraction(number / denominator.pow(i * width + j) % denominator, denominator)
  }))
}

test "every small table of halves, thirds or fifths has exact odds and close totals" {
  (height, width, denominator) =
    each((3, 3, 2), (2, 3, 3), (3, 2, 3), (2, 2, 5), (1, 4, 3), (4, 1, 3))
  for number in 0..denominator.pow(height * width) {
    expect_unbiased_and_near(numbered_table(number, height, width, denominator))
  }
}

type Shape = square | tall | wide

test "so does a larger one, with mixed denominators" (shape: Shape, cells: [(u8, u8); 10]) {
  (height, width) = match shape {
    :square => (3, 3)
    :tall => (5, 2)
    :wide => (2, 5)
  }

  expect_unbiased_and_near(List.filled_by(height, i => List.filled_by(width, j => {
    (top, bottom) = cells[i * width + j]
    denominator = 2 + Int(bottom) % 11
    Fraction((Int(top) + 1) % denominator, denominator)
  })))
}

test "so does one whose cycles are long, and share their links" {
  rows = [[1, 3, 0, 0, 2], [0, 2, 3, 0, 0], [0, 0, 1, 2, 3], [3, 0, 0, 1, 0], [2, 1, 0, 0, 1]]
  expect_unbiased_and_near(rows.map(row => row.map(quarters => Fraction(quarters, 4))))
}

test "odds that don't fit a machine's numbers are kept exactly" {
  odds = each(long_odds())
  expect_unbiased_and_near([[odds, Fraction(1, 3)], [Fraction(2, 7), Fraction(1).sub(odds)]])
}
