// This file is only here for its proofs. It has no "pub module" line, so users can't import it.
//
// These claims are about the harm that a user fears, and not about how the package avoids it. Those
// that take a ByteBits hold for every string of bits, fair or not.

import ./src/batch_bytes { byte_at, own_byte_comes_first }
import ./src/bits { BitSource, ByteBits, is_spelled_by }
import ./src/coins { Gamble }
import ./src/even {
  EvenGrid, any_step_is_an_origin, is_on_step, near_steps_are_equal, steps_add_up,
}
import ./src/floating { FloatGrid }
import ./src/fraction { Fraction, exact_sum }
import ./src/grid { Grid, OutOfRange }
import ./src/nested { Nested }
import ./src/proofs/average {
  are_off_by, choice_is_off_by, result_is_off_by, results_average_out, total_chance,
}
import ./src/ratio { Ratio, whole }
import ./src/sequence { Sequence }
import ./src/sweep { Sweep, covers_all, gamble_is_fair, mix, same_odds_give_same_average }
import ./src/tables { Table, has_running_totals_near }

// Splitting a bill never loses or invents a cent: if a grid's steps pass through 0, and the shares
// add up to a whole number of them, the rounded shares add up to just the same.
pub fn split_bill(shares: [Fraction], grid: EvenGrid, edit bits: ByteBits) -> List<Fraction> {
  spec origin = grid.origin.exact()
  spec step = grid.step.exact()
  spec adds_up =
    is_on_step(whole(0), origin, step) and is_on_step(exact_sum(shares), whole(0), step)

  claim if succeeds {
    every share in result { grid.has(share.exact()) }
  }

  claim if succeeds and adds_up { exact_sum(result).equals(exact_sum(shares)) }

  rounded = Sequence.round_all(grid, shares, edit bits)
  prove exact_sum(rounded[0..rounded.size]).is_near(exact_sum(shares[0..shares.size]), step)
  proof if adds_up {
    prove every share in rounded { is_on_step(share.exact(), whole(0), step) } by {
      any_step_is_an_origin(share.exact(), whole(0), origin, step)
    }

    steps_add_up(rounded, whole(0), step)
    near_steps_are_equal(exact_sum(rounded), exact_sum(shares), step)
  }

  rounded
}

// However tiny a value is, rounding it to a float never turns a gain into a loss, or the reverse.
pub fn round_to_float(grid: FloatGrid, value: Fraction, edit bits: ByteBits) -> Fraction {
  claim if succeeds { grid.has(result.exact()) }
  claim if succeeds and value.exact().top >= 0 { result.exact().top >= 0 }
  claim if succeeds and value.exact().top <= 0 { result.exact().top <= 0 }

  proof grid.has_zero(whole(0))
  grid.round(value, edit bits)
}

// A budget's grand total is never a whole step out, and is never refused while its items are in
// range. Being generic, this also has a tree's claims proved for any source, even one that fails.
pub fn round_budget<B: BitSource>(budget: Nested, grid: EvenGrid, edit bits: B) -> Fraction
    fails OutOfRange | B.Failure {
  claim if succeeds {
    result.exact().is_near(budget.exact_total(), grid.step.exact())
  }

  claim if fails OutOfRange(_) { not budget.is_covered_by(grid) }

  rounded = budget.round(grid, edit bits)
  total = rounded.total()
  proof ratio.equals_are_as_small(
    total.exact().minus(budget.exact_total()),
    rounded.exact_total().minus(budget.exact_total()),
    grid.step.exact(),
  )

  total
}

// A payroll never pays anyone a whole step too much or too little to date, in any month.
pub fn pay_to_date<B: BitSource>(
  payroll: Table,
  grid: EvenGrid,
  month: Size,
  partner: Size,
  edit bits: B,
) -> Fraction fails OutOfRange | B.Failure {
  require month < payroll.rows.size, partner < payroll.rows[0].size
  spec earned = payroll.rows.map(row => row[partner])[..month + 1]

  claim if succeeds { result.exact().is_near(exact_sum(earned), grid.step.exact()) }

  rounded = payroll.round(grid, edit bits)
  payments = rounded.rows.map(row => row[partner])[..month + 1]
  prove earned == payroll.exact_columns()[partner][..month + 1]
  prove payments == rounded.exact_columns()[partner][..month + 1]
  prove exact_sum(payments).is_near(exact_sum(earned), grid.step.exact())
  paid = Fraction.sum(payments)
  proof ratio.equals_are_as_small(
    paid.exact().minus(exact_sum(earned)),
    exact_sum(payments).minus(exact_sum(earned)),
    grid.step.exact(),
  )

  paid
}

// However many weights share a batch, rounding them to floats never flips a sign.
pub fn round_weights<B: BitSource>(
  grid: FloatGrid,
  weights: [Fraction],
  edit bits: B,
) -> List<Fraction> fails OutOfRange | B.Failure {
  claim if succeeds {
    result.size == weights.size and every at, weight in weights {
      (if weight.exact().top >= 0 { result[at].exact().top >= 0 })
        and if weight.exact().top <= 0 { result[at].exact().top <= 0 }
    }
  }

  proof grid.has_zero(whole(0))
  grid.round_batch(weights, edit bits)
}

// Two runs on the same bits agree about a value that they share, whatever the other values are.
pub fn compare_runs<G: Grid, B: BitSource + Copy>(
  grid: G,
  values: [Fraction],
  changed: [Fraction],
  at: Size,
  bits: B,
) -> (Fraction, Fraction) fails OutOfRange | B.Failure {
  require at < values.size, changed.size == values.size, changed[at] == values[at]
  claim if succeeds {
    every number: Ratio {
      if is_spelled_by(number, bits) { result.0 == result.1 }
    }
  }

  var first_bits = copy bits, second_bits = copy bits
  first = grid.round_batch(values, edit first_bits)
  second = grid.round_batch(changed, edit second_bits)
  (first[at], second[at])
}

// Anyone who has a batch's bytes can tell a value's result from its own byte, unless that's a tie.
pub fn round_by_own_byte<G: Grid, B: BitSource>(
  grid: G,
  values: [Fraction],
  at: Size,
  edit bits: B,
) -> Fraction fails OutOfRange | B.Failure {
  require at < values.size
  claim if succeeds {
    neighbors = grid.neighbors(values[at])
    ups = whole(256).times(neighbors.chance_up.exact())
    every number: Ratio {
      if is_spelled_by(number, old bits) {
        (if whole(byte_at(number, at) + 1).is_at_most(ups) { result == neighbors.above })
          and if ups.is_at_most(whole(byte_at(number, at))) { result == neighbors.below }
      }
    }
  }

  neighbors = grid.neighbors(values[at])
  proof own_byte_comes_first(at, values.size, neighbors.chance_up.exact())
  grid.round_batch(values, edit bits)[at]
}

// Rounding doesn't drift. Each function below rounds once for every string of `length` bits, and
// all of its results together are off by less than one step. So their average is off by less than
// step / 2^length, which leaves no room for a bias as the strings get longer.

// A list has room for 2^48 results. The lemma `results_average_out` has no such limit.
pub type Length = Int where 0 <= it <= 48

// The binary digits of top / bottom. With a bottom of 2^length, that's a string of `length` bits,
// followed by as many zeros as it takes to settle a result.
type Digits { top: Int, bottom: Int } where 0 <= top < bottom <= 1 << 48

Digits is BitSource {
  spec fn spells(self, number: Ratio) -> Bool { number == Ratio { top: @top, bottom: @bottom } }

  fn next_bit(edit self) -> Bool {
    is_one = 2 * @top >= @bottom
    @top = 2 * @top % @bottom
    is_one
  }
}

pub fn round_alone_every_way<G: Grid>(grid: G, value: Fraction, length: Length) -> List<Fraction> {
  claim fails == not grid.covers(value.exact())
  claim if succeeds { result.size == 1 << length }
  claim if succeeds {
    neighbors = grid.neighbors(value)
    gap = neighbors.above.exact().minus(neighbors.below.exact())
    if neighbors.have_between(value.exact()) {
      exact_sum(result).is_near(whole(result.size).times(value.exact()), gap)
    }
  }

  neighbors = grid.neighbors(value)
  spec gap = neighbors.above.exact().minus(neighbors.below.exact())
  count = 1 << length
  var results = List<Fraction>()
  for top in 0..count {
    invariant results.size == top
    invariant are_off_by(results, count, value.exact(), neighbors.chance_up.exact(), whole(0), gap)

    var bits = Digits { top, bottom: count }
    proof choice_is_off_by(neighbors, value.exact(), Ratio { top, bottom: count })
    results.push(grid.round(value, edit bits))
  }

  proof if neighbors.have_between(value.exact()) {
    results_average_out(results, value.exact(), neighbors.chance_up.exact(), whole(0), gap)
  }

  results
}

// Returns the results of the value at one place in a list.
pub fn round_in_list_every_way(
  grid: EvenGrid,
  values: [Fraction],
  at: Size,
  length: Length,
) -> List<Fraction> {
  require at < values.size
  claim succeeds == every value in values { grid.covers(value.exact()) }
  claim if succeeds { result.size == 1 << length }
  claim if succeeds {
    exact_sum(result).is_near(whole(result.size).times(values[at].exact()), grid.step.exact())
  }

  spec (value, step) = (values[at].exact(), grid.step.exact())
  spec (own, carried) = (total_chance(values[..at + 1], grid), total_chance(values[..at], grid))
  count = 1 << length
  var results = List<Fraction>()
  for top in 0..count {
    invariant results.size == top and are_off_by(results, count, value, own, carried, step)
    invariant top == 0 or every other in values { grid.covers(other.exact()) }

    var bits = Digits { top, bottom: count }
    rounded = Sequence.round_all(grid, values, edit bits)
    proof result_is_off_by(rounded, values, grid, Ratio { top, bottom: count }, at)
    results.push(rounded[at])
  }

  proof results_average_out(results, value, own, carried, step)
  results
}

// Returns the results of the value at one place in a tree, counting from the left.
pub fn round_in_tree_every_way(
  grid: EvenGrid,
  tree: Nested,
  at: Size,
  length: Length,
) -> List<Fraction> {
  require at < list_leaves(tree).size
  claim succeeds == tree.is_covered_by(grid)
  claim if succeeds { result.size == 1 << length }
  claim if succeeds {
    exact_sum(result)
      .is_near(whole(result.size).times(tree.leaves()[at].exact()), grid.step.exact())
  }

  spec (values, step) = (tree.leaves(), grid.step.exact())
  spec (own, carried) = (total_chance(values[..at + 1], grid), total_chance(values[..at], grid))
  count = 1 << length
  var results = List<Fraction>()
  for top in 0..count {
    invariant results.size == top
      and are_off_by(results, count, values[at].exact(), own, carried, step)
    invariant top == 0 or tree.is_covered_by(grid)

    var bits = Digits { top, bottom: count }
    rounded = list_leaves(tree.round(grid, edit bits))
    proof result_is_off_by(rounded, values, grid, Ratio { top, bottom: count }, at)
    results.push(rounded[at])
  }

  proof results_average_out(results, values[at].exact(), own, carried, step)
  results
}

fn list_leaves(tree: Nested) -> List<Fraction> {
  claim result == tree.leaves()

  match tree {
    :value(value) => [value]
    :group(members) => {
      var found = List<Fraction>()
      for member in members { found.append(list_leaves(member)) }

      found
    }
  }
}

// A table's cells don't drift either. This takes the steps that `Table.round` does, but follows
// each gamble both ways, and weighs them by the odds that `Gamble.play` is proved to give.
pub fn average_in_table(cells: Table, grid: EvenGrid, row: Size, column: Size) -> Fraction {
  require row < cells.rows.size, column < cells.rows[row].size
  claim succeeds == covers_all(grid, cells.rows)
  claim if succeeds { result.exact().equals(cells.rows[row][column].exact()) }

  average_result(Sweep(cells.rows, grid), row, column)
}

// allow(may-not-terminate): each call adds another of the table's cells, or is the last.
fn average_result(start: Sweep, row: Size, column: Size) -> Fraction {
  proved require start.has_cell(row, column)
  claim result.exact().equals(start.average(row, column))

  var sweep = copy start
  next = sweep.next_gamble()
  proof same_odds_give_same_average(start, sweep, row, column)
  gamble = next else return sweep.results()[row][column]

  var won = copy sweep, lost = copy sweep
  won.settle(gamble, true)
  lost.settle(gamble, false)
  (if_won, if_lost) = (average_result(won, row, column), average_result(lost, row, column))
  mixed = weigh(if_lost, if_won, gamble)
  proof gamble_is_fair(
    sweep,
    gamble,
    lost,
    won,
    row,
    column,
    if_lost.exact(),
    if_won.exact(),
    mixed.exact(),
  )
  mixed
}

fn weigh(if_lost: Fraction, if_won: Fraction, gamble: Gamble) -> Fraction {
  claim result.exact().equals(mix(if_lost.exact(), if_won.exact(), gamble.chance_to_win()))

  chance = Fraction.from_integers(gamble.fall, gamble.rise.add(gamble.fall))
  gap = if_won.sub(if_lost)
  share = chance.mul(gap)
  mixed = if_lost.add(share)
  proof {
    ratio.product_of_equals(
      share.exact(),
      chance.exact(),
      gamble.chance_to_win(),
      gap.exact(),
      if_won.exact().minus(if_lost.exact()),
    )
    ratio.sum_of_equals(
      mixed.exact(),
      if_lost.exact(),
      if_lost.exact(),
      share.exact(),
      gamble.chance_to_win().times(if_won.exact().minus(if_lost.exact())),
    )
  }

  mixed
}
