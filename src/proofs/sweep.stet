// Lemmas about what a cell's result averages.

part of sweep

pub proof fn same_odds_give_same_average(before: Sweep, after: Sweep, row: Int, column: Int) {
  require after.keeps_odds_of(before), before.has_cell(row, column)
  claim after.has_cell(row, column)
    and after.average(row, column).equals(before.average(row, column))

  (earlier, later) = (before.cells[row][column], after.cells[row][column])
  (below, above) = (later.neighbors.below.exact(), later.neighbors.above.exact())
  mix_of_equals(
    below,
    below,
    above,
    above,
    later.chance_up(after.coins),
    earlier.chance_up(before.coins),
  )
}

// A cell's averages after a loss and after a win, weighed by their odds, make its average before.
pub proof fn gamble_is_fair(
  before: Sweep,
  gamble: Gamble,
  lost: Sweep,
  won: Sweep,
  row: Int,
  column: Int,
  if_lost: Ratio,
  if_won: Ratio,
  mixed: Ratio,
) {
  require before.has_cell(row, column)
  require lost.is_outcome_of(before, gamble, false), won.is_outcome_of(before, gamble, true)
  require if_lost.equals(lost.average(row, column)), if_won.equals(won.average(row, column))
  require mixed.equals(mix(if_lost, if_won, gamble.chance_to_win()))
  claim mixed.equals(before.average(row, column))

  cell = before.cells[row][column]
  (below, above) = (cell.neighbors.below.exact(), cell.neighbors.above.exact())
  (low, high, odds) =
    (cell.chance_up(lost.coins), cell.chance_up(won.coins), gamble.chance_to_win())
  prove mix(low, high, odds).equals(cell.chance_up(before.coins))

  averages = mix(lost.average(row, column), won.average(row, column), odds)
  mix_of_equals(if_lost, lost.average(row, column), if_won, won.average(row, column), odds, odds)
  mixes_combine(below, above, low, high, odds)
  mix_of_equals(below, below, above, above, mix(low, high, odds), cell.chance_up(before.coins))
  ratio.equality_is_transitive(mixed, mix(if_lost, if_won, odds), averages)
}

proof fn mixes_combine(first: Ratio, second: Ratio, low: Ratio, high: Ratio, chance: Ratio) {
  claim mix(mix(first, second, low), mix(first, second, high), chance)
    .equals(mix(first, second, mix(low, high, chance)))

  gap = second.minus(first)
  (start, end) = (mix(first, second, low), mix(first, second, high))
  (rise, gain) = (chance.times(end.minus(start)), chance.times(high.minus(low)))
  shares_subtract(first, gap, low, high)
  ratio.product_of_equals(rise, chance, chance, end.minus(start), high.minus(low).times(gap))
  ratio.sum_of_equals(start.plus(rise), start, start, rise, gain.times(gap))
  shares_add(first, gap, low, gain)
  ratio.equality_is_transitive(
    start.plus(rise),
    start.plus(gain.times(gap)),
    first.plus(low.plus(gain).times(gap)),
  )
}

proof fn shares_subtract(first: Ratio, gap: Ratio, low: Ratio, high: Ratio) {
  spec difference = first.plus(high.times(gap)).minus(first.plus(low.times(gap)))

  claim difference.equals(high.minus(low).times(gap))

  ratio.common_start_cancels(first, high.times(gap), low.times(gap))
  ratio.scaling_distributes(high, low, gap)
}

proof fn shares_add(first: Ratio, gap: Ratio, low: Ratio, gain: Ratio) {
  spec sum = first.plus(low.times(gap)).plus(gain.times(gap))

  claim sum.equals(first.plus(low.plus(gain).times(gap)))

  shares = low.times(gap).plus(gain.times(gap))
  prove sum == first.plus(shares)
  ratio.sum_of_equals(sum, first, first, shares, low.plus(gain).times(gap))
}

proof fn mix_of_equals(
  a: Ratio,
  same_a: Ratio,
  b: Ratio,
  same_b: Ratio,
  chance: Ratio,
  same_chance: Ratio,
) {
  require a.equals(same_a), b.equals(same_b), chance.equals(same_chance)
  claim mix(a, b, chance).equals(mix(same_a, same_b, same_chance))

  (gap, same_gap) = (b.minus(a), same_b.minus(same_a))
  ratio.sum_of_equals(mix(a, b, chance), a, same_a, chance.times(gap), same_chance.times(same_gap))
}
