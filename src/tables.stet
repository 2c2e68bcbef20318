// Rounds a table of values, and keeps its totals close both across and down.

part proofs/tables

import ./bits { BitSource }
import ./even { EvenGrid }
import ./fraction { Fraction, exact_sum }
import ./grid { Grid, OutOfRange }
import ./ratio { Ratio, whole }
import ./sweep { Sweep, covers_all, is_first_refusal }

// Rows of values, all of the same length.
pub type Table { pub readonly rows: List<List<Fraction>> }
  claim every row in @rows { row.size == @rows[0].size }

// The first row whose length isn't the top row's. `index` counts from 0, and the text from 1.
pub data UnevenRow { index: Int, size: Int, top_size: Int }

UnevenRow is Shown {
  fn text(self) -> Text {
    "row {@index + 1} has {@size.with_noun("cell", "cells")}, but the top row has {@top_size}"
  }
}

pub fn Table.new(take rows: List<List<Fraction>>) -> Table fails UnevenRow {
  spec given = old rows

  claim succeeds == every row in given { row.size == given[0].size }
  claim if succeeds { result.rows == given }
  claim if fails UnevenRow(uneven) {
    0 < uneven.index < given.size
      and uneven.size == given[uneven.index].size
      and uneven.top_size == given[0].size
      and uneven.size != uneven.top_size
      and every row in given[..uneven.index] { row.size == uneven.top_size }
  }

  if rows.find_where(row => row.size != rows[0].size) is some(index) {
    fail UnevenRow { index, size: rows[index].size, top_size: rows[0].size }
  }

  Table { rows }
}

// Returns the table with each cell rounded, so that these are all less than a step from the truth:
// - the running totals along each row from the left, and down each column from the top;
// - the total of the first so many whole rows, or whole columns, and so the grand total.
//
// It fails for the first cell that's out of range, reading row by row, before it draws any bits.
pub fn Table.round<B: BitSource>(self, grid: EvenGrid, edit bits: B) -> Table
    fails OutOfRange | B.Failure {
  claim (fails OutOfRange) == not covers_all(grid, @rows)
  claim if fails OutOfRange(problem) {
    is_first_refusal(problem, grid, @rows) and identical(bits, old bits)
  }

  claim if succeeds { result.has_cells_rounded_from(self, grid) }
  claim if succeeds { result.has_totals_near(self, grid.step.exact()) }

  var sweep = Sweep(@rows, grid)
  while sweep.next_gamble() is some(gamble) {
    invariant sweep.is_for(@rows, grid)

    sweep.settle(gamble, gamble.play(edit bits))
  }

  rounded = Table { rows: sweep.results() }
  if not rounded.adds_up_like(self, grid.step) { panic("a sweep keeps every total within a step") }
  rounded
}

// Returns each row's total, from the top down.
pub fn Table.row_totals(self) -> List<Fraction> {
  claim are_totals_of(result, @rows)

  line_totals(@rows)
}

// Returns each column's total, from left to right.
pub fn Table.column_totals(self) -> List<Fraction> {
  claim are_totals_of(result, @exact_columns())

  line_totals(@columns())
}

// Returns the grand total.
pub fn Table.total(self) -> Fraction {
  claim result.exact().equals(total_of_lines(@rows))

  totals = @row_totals()
  proof totals_add_up(totals, @rows)
  Fraction.sum(totals)
}

fn Table.width(self) -> Size {
  if @rows.is_empty() { 0 } else { @rows[0].size }
}

fn Table.columns(self) -> List<List<Fraction>> {
  claim result == @exact_columns()

  List.filled_by(@width(), column => @rows.map(row => row[column]))
}

fn line_totals(lines: [List<Fraction>]) -> List<Fraction> {
  claim are_totals_of(result, lines)

  lines.map(line => Fraction.sum(line))
}

// Checks every total that `round` promises, without relying on how the cells were rounded.
fn Table.adds_up_like(self, truth: Table, step: Fraction) -> Bool {
  claim if result { @has_totals_near(truth, step.exact()) }

  lines_stay_near(@rows, truth.rows, step) and lines_stay_near(@columns(), truth.columns(), step)
}

fn lines_stay_near(lines: [List<Fraction>], truth: [List<Fraction>], step: Fraction) -> Bool {
  claim if result { has_lines_near(lines, truth, step.exact()) }

  if lines.size != truth.size { return false }
  for at, line in lines {
    if not running_total_stays_near(line, truth[at], step) { return false }
  }

  (totals, true_totals) = (line_totals(lines), line_totals(truth))
  if not running_total_stays_near(totals, true_totals, step) { return false }
  proof whole_lines_are_near(totals, lines, true_totals, truth, step.exact())
  true
}

fn running_total_stays_near(values: [Fraction], truth: [Fraction], step: Fraction) -> Bool {
  claim if result { has_running_totals_near(values, truth, step.exact()) }

  if values.size != truth.size { return false }
  var error = Fraction.zero()
  for at, value in values {
    // `error` is how far the running total is from the true one.
    invariant error.exact().equals(exact_sum(values[..at]).minus(exact_sum(truth[..at])))
    invariant has_running_totals_near(values[..at], truth[..at], step.exact())

    spec before = error.exact()
    difference = value.sub(truth[at])
    error = error.add(difference)
    if error.abs().compare(step) >= 0 { return false }
    proof error_is_added(
      values[..at + 1],
      truth[..at + 1],
      before,
      difference.exact(),
      error.exact(),
      step.exact(),
    )
  }

  true
}

// The claims above are written in terms of these definitions, which are never compiled.

// Whether this has the original's shape, with each cell at a neighbor, or unchanged if it was on
// the grid.
pub spec fn Table.has_cells_rounded_from(self, original: Table, grid: EvenGrid) -> Bool {
  @rows.size == original.rows.size and every i, row in original.rows {
    @rows[i].size == row.size and every j, value in row { grid.may_become(value, @rows[i][j]) }
  }
}

// Whether every total that `round` promises is less than `distance` from the true one.
pub spec fn Table.has_totals_near(self, truth: Table, distance: Ratio) -> Bool {
  has_lines_near(@rows, truth.rows, distance)
    and has_lines_near(@exact_columns(), truth.exact_columns(), distance)
}

// Whether that's so of the running totals along each line, and of the first so many whole lines.
pub spec fn has_lines_near(lines: [[Fraction]], truth: [[Fraction]], distance: Ratio) -> Bool {
  lines.size == truth.size
    and (every at, line in lines { has_running_totals_near(line, truth[at], distance) })
    and every end in 1..=lines.size {
      total_of_lines(lines[..end]).is_near(total_of_lines(truth[..end]), distance)
    }
}

pub spec fn has_running_totals_near(
  values: [Fraction],
  truth: [Fraction],
  distance: Ratio,
) -> Bool {
  values.size == truth.size and every end in 1..=values.size {
    exact_sum(values[..end]).is_near(exact_sum(truth[..end]), distance)
  }
}

pub spec fn Table.exact_columns(self) -> [[Fraction]] {
  range_list(0, @width()).map(column => @rows.map(row => row[column]))
}

pub spec fn total_of_lines(lines: [[Fraction]]) -> Ratio {
  last = lines.last() else return whole(0)
  total_of_lines(lines[..lines.size - 1]).plus(exact_sum(last))
}

pub spec fn are_totals_of(totals: [Fraction], lines: [[Fraction]]) -> Bool {
  totals.size == lines.size
    and every at, line in lines { totals[at].exact().equals(exact_sum(line)) }
}
