// Rounds a table's cells by a series of gambles, so that its totals stay close across and down.
//
// Think of each cell's part of a step as flowing from its row to its column. It arrives along its
// row and leaves along its column, so the links along each line carry its running totals. A row and
// a column of padding make every line's total whole, and their own running totals stand for those
// of whole columns and whole rows. Every cell and total that matters is then a link, and rounding
// the links with each node kept balanced moves none of them by a whole step.
//
// Cells are added one at a time, and a Forest breaks each cycle as it forms. A balanced node can't
// have just one link, so once every line has ended there are no leaves, and every coin has landed.

part proofs/sweep

import big { Integer }
import ./coins { Coins, Gamble, Side }
import ./even { EvenGrid }
import ./forest { Forest }
import ./fraction { Fraction }
import ./grid { Grid, OutOfRange }
import ./neighbors { Neighbors }
import ./ratio { Ratio, whole }

// A rounding that's under way. Settle each `next_gamble`, and then read the `results`.
pub type Sweep {
  cells: List<List<Cell>>,
  coins: Coins,
  forest: Forest,
  padded_rows: List<Line>,
  padded_columns: List<Line>,
  added: Size = 0,
}
  // The last row and the last column are the padding, which has no place in `cells`.
  claim @padded_rows.size == @cells.size + 1
  claim @padded_columns.size == (@cells.first()?.size else 0) + 1
  claim every row in @cells {
    every cell in row {
      if cell.coin is some(coin) { coin < @coins.count() }
    }
  }

// A cell goes up if its coin lands heads. It only gets one when its turn comes, since a chance out
// of the common denominator can be very long.
type Cell { neighbors: Neighbors, coin: Size? = none }

// A row or a column, as far as it has been added: its open node, and its total's part of a step.
type Line { end: Size, total: Integer = Integer.from_int(0) }

// The rows of values all have the same length.
pub fn Sweep.new(values: [List<Fraction>], grid: EvenGrid) -> Sweep fails OutOfRange {
  claim succeeds == covers_all(grid, values)
  claim if fails OutOfRange(problem) { is_first_refusal(problem, grid, values) }
  claim if succeeds { result.is_for(values, grid) }
  claim if succeeds {
    every i, row in values {
      every j, value in row { result.average(i, j).equals(value.exact()) }
    }
  }

  cells = values.map(row => cells_of(grid.all_neighbors(row)))
  coins = Coins(common_denominator(cells))
  var forest = Forest()
  (height, width) = (values.size, values.first()?.size else 0)
  padded_rows = List.filled_by(height + 1, _ => Line { end: forest.add_node() })
  padded_columns = List.filled_by(width + 1, _ => Line { end: forest.add_node() })
  Sweep { cells, coins, forest, padded_rows, padded_columns }
}

fn cells_of(take choices: List<Neighbors>) -> List<Cell> {
  claim result.size == (old choices).size
  claim every at, cell in result { cell.neighbors == (old choices)[at] and cell.coin is none }

  // `map` would copy the neighbors, which can be long.
  var cells = List<Cell>()
  cells.reserve(choices.size)
  for neighbors in take choices { cells.push(Cell { neighbors }) }
  cells
}

// Adds cells and padding until one closes a cycle. Returns none once they've all been added.
pub fn Sweep.next_gamble(edit self) -> Gamble? {
  claim @keeps_odds_of(old self)

  (height, width) = (@padded_rows.size, @padded_columns.size)
  while @added < height * width {
    invariant @keeps_odds_of(old self)

    // Each open line is a leaf, so finishing the short lines one by one keeps every path short.
    (row, column) = if height >= width {
      (@added / width, @added % width)
    } else {
      (@added % height, @added / height)
    }

    @added += 1
    is_padding = row == height - 1 or column == width - 1
    cycle = if is_padding { @add_padding(row, column) } else { @add_cell(row, column) }
    if cycle is some(sides) { return @coins.gamble_on(sides) }
  }

  none
}

pub fn Sweep.settle(edit self, gamble: Gamble, is_won: Bool) {
  claim @is_outcome_of(old self, gamble, is_won)

  @coins.settle(gamble, is_won)
}

// Returns the rounded rows.
pub fn Sweep.results(self) -> List<List<Fraction>> {
  claim result.size == @cells.size
  claim every i, row in @cells {
    result[i].size == row.size and every j, cell in row {
      (result[i][j] == cell.neighbors.below or result[i][j] == cell.neighbors.above)
        and result[i][j].exact().equals(@average(i, j))
    }
  }

  heads = @coins.results()
  @cells.map(row => row.map(cell => {
    coin = cell.coin else panic("results are only read once every cell has been added")
    if heads[coin] { cell.neighbors.above } else { cell.neighbors.below }
  }))
}

// Gives one of the table's cells its coin, and returns any cycle that it closes.
fn Sweep.add_cell(edit self, row: Size, column: Size) -> List<Side>? {
  claim @keeps_odds_of(old self)

  if @cells[row][column].coin is not none { panic("a cell is only added once") }
  amount = scaled(@cells[row][column].neighbors.chance_up, @coins.scale)
  side = @coins.add(amount)
  @cells[row][column].coin = side.coin
  @link(row, column, amount, side)
}

// Ends a row or a column with the amount that makes its total whole, and returns any cycle that
// this closes.
fn Sweep.add_padding(edit self, row: Size, column: Size) -> List<Side>? {
  claim @keeps_odds_of(old self)

  ends_row = column == @padded_columns.size - 1
  line = if ends_row { @padded_rows[row] } else { @padded_columns[column] }
  amount = part_of_step(line.total.neg(), @coins.scale)
  side = @coins.add(amount)
  @link(row, column, amount, side)
}

// Sends an amount from a row to a column, along a link that has this side of a coin. Returns any
// cycle that the link closes.
fn Sweep.link(edit self, row: Size, column: Size, amount: Integer, side: Side) -> List<Side>? {
  claim @keeps_odds_of(old self)

  if @coins.has_landed(side) { return none }

  // New running totals balance the two nodes. A column's flows the other way from a row's.
  edit across = @padded_rows[row]
  edit down = @padded_columns[column]
  cycle = @forest.connect(across.end, down.end, side, edit @coins)
  inflow = across.add(amount, edit @coins)
  outflow = down.add(amount, edit @coins)
  across.end = @forest.add_leaf(across.end, inflow, @coins)
  down.end = @forest.add_leaf(down.end, outflow.opposite(), @coins)
  cycle
}

// Adds a cell's amount to the running total, and returns a side that has the new total's chance.
fn Line.add(edit self, amount: Integer, edit coins: Coins) -> Side {
  claim coins.keeps_odds_of(old coins)

  @total = part_of_step(@total.add(amount), coins.scale)
  coins.add(@total)
}

fn common_denominator(cells: [List<Cell>]) -> Integer {
  claim result.value() > 0

  var common = Integer.from_int(1)
  for row in cells {
    for cell in row {
      missing = Fraction.from_integers(common, cell.neighbors.chance_up.denominator).denominator
      common = common.mul(missing)
    }
  }

  common
}

// Returns a chance as a whole number out of `scale`, which is a multiple of its denominator.
fn scaled(chance: Fraction, scale: Integer) -> Integer {
  claim whole(result.value()).equals(chance.exact().times(whole(scale.value())))

  division = scale.div_rem_floor(chance.denominator) else panic("a denominator is never 0")
  if not division.remainder.is_zero() { panic("the scale is a common denominator") }
  chance.numerator.mul(division.quotient)
}

fn part_of_step(amount: Integer, scale: Integer) -> Integer {
  division = amount.div_rem_floor(scale) else panic("a denominator is never 0")
  division.remainder
}

// The claims above are written in terms of these definitions, which are never compiled.

pub spec fn covers_all(grid: EvenGrid, rows: [[Fraction]]) -> Bool {
  every row in rows {
    every value in row { grid.covers(value.exact()) }
  }
}

// Whether a refusal is for the first value that's out of range, reading row by row.
pub spec fn is_first_refusal(problem: OutOfRange, grid: EvenGrid, rows: [[Fraction]]) -> Bool {
  any at, row in rows {
    covers_all(grid, rows[..at]) and grid.refuses_first(row, problem)
  }
}

// Whether each cell is choosing between the neighbors of the value in its place.
pub spec fn Sweep.is_for(self, values: [[Fraction]], grid: EvenGrid) -> Bool {
  @cells.size == values.size and every i, row in values {
    @cells[i].size == row.size
      and every j, value in row { grid.may_choose_between(value, @cells[i][j].neighbors) }
  }
}

pub spec fn Sweep.has_cell(self, row: Int, column: Int) -> Bool {
  0 <= row < @cells.size and 0 <= column < @cells[row].size
}

// What a cell's result averages, at its present odds.
pub spec fn Sweep.average(self, row: Int, column: Int) -> Ratio {
  require @has_cell(row, column)

  cell = @cells[row][column]
  mix(cell.neighbors.below.exact(), cell.neighbors.above.exact(), cell.chance_up(@coins))
}

// The average of two numbers, where the second has this chance.
pub spec fn mix(first: Ratio, second: Ratio, chance: Ratio) -> Ratio {
  first.plus(chance.times(second.minus(first)))
}

spec fn Cell.chance_up(self, coins: Coins) -> Ratio {
  coin = @coin else return @neighbors.chance_up.exact()
  Ratio { top: coins.chance(coin), bottom: coins.scale.value() }
}

// Whether each cell has the same neighbors as it did earlier, and the same odds between them.
pub spec fn Sweep.keeps_odds_of(self, earlier: Sweep) -> Bool {
  @coins.keeps_odds_of(earlier.coins)
    and @cells.size == earlier.cells.size
    and every i, row in earlier.cells {
      @cells[i].size == row.size and every j, cell in row { @cells[i][j].follows(cell, @coins) }
    }
}

// Whether a cell is unchanged, or has been given a coin with its own odds.
spec fn Cell.follows(self, earlier: Cell, coins: Coins) -> Bool {
  @neighbors == earlier.neighbors
    and (@coin == earlier.coin
      or (earlier.coin is none and @chance_up(coins).equals(@neighbors.chance_up.exact())))
}

pub spec fn Sweep.is_outcome_of(self, earlier: Sweep, gamble: Gamble, is_won: Bool) -> Bool {
  @cells == earlier.cells and @coins.is_outcome_of(earlier.coins, gamble, is_won)
}
