// A slow, plain check of a rounded table's totals, which shares no code with the package's own.

import ../fraction { Fraction }

// Expects a table to keep its shape, with every total that's promised less than a step from the
// true one. Each is a block of cells, which this adds up afresh.
pub fn expect_table_totals_near(
  rounded: [List<Fraction>],
  truth: [List<Fraction>],
  step: Fraction,
) {
  expect rounded.map(row => row.size) == truth.map(row => row.size)
  (height, width) = (truth.size, truth.first()?.size else 0)
  var blocks = List<(Int, Int, Int, Int)>()
  for i in 0..height {
    for j in 0..width { blocks.extend([(i, i, 0, j), (0, i, j, j)]) }
  }

  for i in 0..height { blocks.push((0, i, 0, width - 1)) }
  for j in 0..width { blocks.push((0, height - 1, 0, j)) }
  for (top, bottom, left, right) in blocks {
    var error = Fraction(0)
    for i in top..=bottom {
      for j in left..=right { error = error.add(rounded[i][j]).sub(truth[i][j]) }
    }

    expect error.abs().compare(step) < 0
  }
}
