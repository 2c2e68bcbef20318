// Chooses which of a table's cells go up, so that its totals stay close both across and down.
//
// Think of each cell's part of a step as flowing from its row to its column. It arrives along its
// row and leaves along its column, so the links along each line carry its running totals. One more
// row and column make every line's total whole, and their own running totals stand for those of
// whole columns and whole rows. Every cell and total that matters is then a link, and rounding the
// links with each node kept balanced moves none of them by a whole step. The network is from Doerr,
// Friedrich, Klein and Osbild, "Unbiased Matrix Rounding" (2006).
//
// Cells are added one at a time, and a Forest breaks each cycle as it forms. A balanced node can't
// have just one link, so once every line has ended there are no leaves, and every coin has landed.

import big { Integer }
import ./coins { Coins, Gamble, Side }
import ./forest { Forest }
import ./fraction { Fraction }

// A row or a column, as far as it has been added: its open node, and its total's part of a step.
type Line { end: Size, total: Integer = Integer.from_int(0) }

type Sweep { coins: Coins, forest: Forest, rows: List<Line>, columns: List<Line> }

// Returns whether each cell goes up, given its chance of that. The rows all have `width` cells, and
// `play` says whether a gamble is won.
pub fn choose_ups<E>(
  chances: [List<Fraction>],
  width: Size,
  play: fn(Gamble) -> Bool fails E,
) -> List<List<Bool>> fails E {
  height = chances.size
  var sweep = Sweep(height + 1, width + 1, common_denominator(chances))
  var cell_coins = List.filled(height, List.filled(width, Size(0)))

  // Each open line is a leaf, so finishing the short lines one by one keeps every path short.
  for outer in 0..=max(height, width) {
    for inner in 0..=min(height, width) {
      (row, column) = if height >= width { (outer, inner) } else { (inner, outer) }
      if column == width {
        _ = sweep.add_cell(row, column, sweep.rows[row].total.neg(), play)
      } else if row == height {
        _ = sweep.add_cell(row, column, sweep.columns[column].total.neg(), play)
      } else {
        amount = scaled(chances[row][column], sweep.coins.scale)
        cell_coins[row][column] = sweep.add_cell(row, column, amount, play).coin
      }
    }
  }

  results = sweep.coins.results()
  cell_coins.map(row => row.map(coin => results[coin]))
}

fn Sweep.new(height: Size, width: Size, take scale: Integer) -> Sweep {
  var forest = Forest()
  rows = List.filled_by(height, _ => Line { end: forest.add_node() })
  columns = List.filled_by(width, _ => Line { end: forest.add_node() })
  Sweep { coins: Coins(scale), forest, rows, columns }
}

// Adds the next cell of a row and of a column, and returns the side that makes it go up.
fn Sweep.add_cell<E>(
  edit self,
  row: Size,
  column: Size,
  amount: Integer,
  play: fn(Gamble) -> Bool fails E,
) -> Side fails E {
  cell = @coins.add(part_of_step(amount, @coins.scale))
  if @coins.has_landed(cell) { return cell }

  edit across = @rows[row]
  edit down = @columns[column]
  @forest.connect(across.end, down.end, cell, edit @coins, play)

  // The new running totals balance those two nodes. A column's flows the other way from a row's.
  across.total = part_of_step(across.total.add(amount), @coins.scale)
  down.total = part_of_step(down.total.add(amount), @coins.scale)
  inflow = @coins.add(across.total)
  outflow = @coins.add(down.total)
  across.end = @forest.add_leaf(across.end, inflow, @coins)
  down.end = @forest.add_leaf(down.end, outflow.opposite(), @coins)
  cell
}

fn common_denominator(chances: [List<Fraction>]) -> Integer {
  var common = Integer.from_int(1)
  for row in chances {
    for chance in row {
      missing = Fraction.from_integers(common, chance.denominator).denominator
      common = common.mul(missing)
    }
  }

  common
}

// Returns a chance as a whole number out of `scale`, which is a multiple of its denominator.
fn scaled(chance: Fraction, scale: Integer) -> Integer {
  chance.mul(Fraction.from_integer(scale)).numerator
}

fn part_of_step(amount: Integer, scale: Integer) -> Integer {
  division = amount.div_rem_floor(scale) else panic("a denominator is never 0")
  division.remainder
}
