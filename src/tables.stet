// Rounds a table of values, and keeps its totals close both across and down.

import ./bits { BitSource }
import ./even { EvenGrid }
import ./fraction { Fraction }
import ./grid { OutOfRange }
import ./sweep { Sweep }

// Rows of values, all of the same length.
pub type Table { pub readonly rows: List<List<Fraction>> }
  claim every row in @rows { row.size == @rows[0].size }

// The first row whose length isn't the top row's. `index` counts from 0, and the text from 1.
pub data UnevenRow { index: Int, size: Int, top_size: Int }

UnevenRow is Shown {
  fn text(self) -> Text {
    "row {@index + 1} has {@size.with_noun("cell", "cells")}, but the top row has {@top_size}"
  }
}

pub fn Table.new(take rows: List<List<Fraction>>) -> Table fails UnevenRow {
  spec given = old rows

  claim succeeds == every row in given { row.size == given[0].size }
  claim if succeeds { result.rows == given }
  claim if fails UnevenRow(uneven) {
    0 < uneven.index < given.size
      and uneven.size == given[uneven.index].size
      and uneven.top_size == given[0].size
      and uneven.size != uneven.top_size
      and every row in given[..uneven.index] { row.size == uneven.top_size }
  }

  if rows.find_where(row => row.size != rows[0].size) is some(index) {
    fail UnevenRow { index, size: rows[index].size, top_size: rows[0].size }
  }

  Table { rows }
}

// Returns the table with each cell rounded, so that these are all less than a step from the truth:
// - the running totals along each row from the left, and down each column from the top;
// - the total of the first so many whole rows, or whole columns, and so the grand total.
//
// It fails for the first cell that's out of range, reading row by row, before it draws any bits.
pub fn Table.round<B: BitSource>(self, grid: EvenGrid, edit bits: B) -> Table
    fails OutOfRange | B.Failure {
  var sweep = Sweep(@rows, @width(), grid)
  while sweep.next_gamble() is some(gamble) { sweep.settle(gamble, gamble.play(edit bits)) }
  Table { rows: sweep.results() }
}

// Returns each row's total, from the top down.
pub fn Table.row_totals(self) -> List<Fraction> { @rows.map(row => Fraction.sum(row)) }

// Returns each column's total, from left to right.
pub fn Table.column_totals(self) -> List<Fraction> { @transposed().row_totals() }

// Returns the grand total.
pub fn Table.total(self) -> Fraction { Fraction.sum(@row_totals()) }

fn Table.width(self) -> Size {
  if @rows.is_empty() { 0 } else { @rows[0].size }
}

// Returns a table whose rows are this one's columns.
fn Table.transposed(self) -> Table {
  Table { rows: List.filled_by(@width(), column => @rows.map(row => row[column])) }
}
