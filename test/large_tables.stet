// Rounds large tables to cents with the built package, and prints how long each took.

import dither { EvenGrid, Fraction, Table }
import random
import ./helpers/checks { timed, verify_error }

const time_limit = 10s

fn main() {
  for (height, width) in [(5_000, 12), (12, 5_000), (200, 200)] {
    round_amounts("mixed", height, width, (i, j) => (7919 * i + 104729 * j + 31 * i * j) % 1000003)
    round_amounts("half cents", height, width, (_, _) => 50)

    // Small gambles leave the half cents spinning, so that cycles through them could grow long.
    round_amounts("tiny after half cents", height, width, (i, j) => if min(i, j) == 1 {
      50
    } else {
      1
    })

    round_amounts("sparse", height, width, (i, j) => if (i + j) % 11 < 2 { -i * j } else { 100 })
  }

  // Each row has a denominator of its own, so the columns' totals have very long ones.
  rates =
    List.filled_by(1_000, i => List.filled_by(12, j => Fraction(7919 * (i + j), 999_000_000 + i)))
  round_and_check("1000 by 12, unrelated denominators", Table(rates))
}

// `amount` gives the cell in a row and a column, counting from 1, in ten-thousandths.
fn round_amounts(name: Str, height: Int, width: Int, amount: fn(Int, Int) -> Int) {
  rows =
    List.filled_by(height, i => List.filled_by(width, j => Fraction(amount(i + 1, j + 1), 10_000)))
  round_and_check("{height} by {width}, {name}", Table(rows))
}

fn round_and_check(name: Str, cells: Table) {
  cents = EvenGrid(Fraction(1, 100))
  var rng = random.new(1)
  rounded = timed(name, () => cells.round(cents, edit rng), time_limit)

  var down = List.filled(cells.rows[0].size, Fraction(0)), whole_rows = Fraction(0)
  for i, row in cells.rows {
    var across = Fraction(0)
    for j, value in row {
      error = rounded.rows[i][j].sub(value)
      add_error(edit across, error, cents.step)
      add_error(edit down[j], error, cents.step)
    }

    add_error(edit whole_rows, across, cents.step)
  }

  var whole_columns = Fraction(0)
  for error in down { add_error(edit whole_columns, error, cents.step) }
}

fn add_error(edit total: Fraction, error: Fraction, limit: Fraction) {
  total = total.add(error)
  verify_error(total, limit)
}
