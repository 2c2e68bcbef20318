// Why results average out to their value, over the evenly spaced numbers 0/count, 1/count and so
// on.
//
// Errors are counted in gaps between neighbors. A number below the chance of going up gives an
// error of 1 - chance, and any other gives -chance. So the errors add up to how many numbers go up,
// less count * chance, which is under 1 however large the count is.

import ../even { EvenGrid, is_on_step, steps_add_up }
import ../fraction { Fraction, exact_sum }
import ../grid { Grid }
import ../neighbors { Neighbors }
import ../ratio { Ratio, Whole, whole }
import ../sequence { are_chosen_by, equal_drifts_fit_alike, error_in_steps, is_drift_for }

// The error of the neighbor that a number chooses.
pub spec fn error_by(chance: Ratio, number: Ratio) -> Ratio {
  whole(if number.is_below(chance) { 1 } else { 0 }).minus(chance)
}

// Whether a result is `errors` gaps above the value.
pub spec fn is_off_by(result: Ratio, value: Ratio, errors: Ratio, gap: Ratio) -> Bool {
  result.minus(value).equals(errors.times(gap))
}

// The total error of the first `done` numbers.
spec fn total_error(chance: Ratio, done: Int, count: Int) -> Ratio {
  ups = min(done, (chance.top * count).ceil_div(chance.bottom))
  Ratio { top: ups * chance.bottom - done * chance.top, bottom: chance.bottom }
}

proof fn one_more_error(chance: Ratio, done: Int, count: Int) {
  require chance.is_in_unit(), 0 <= done < count
  claim total_error(chance, done + 1, count).top
    == total_error(chance, done, count).top
      + error_by(chance, Ratio { top: done, bottom: count }).top
}

proof fn errors_cancel(chance: Ratio, count: Int) {
  require chance.is_in_unit(), count > 0
  claim total_error(chance, 0, count).top == 0
  claim total_error(chance, count, count).is_in_unit()
}

// Whether each number's result is off by its error at the chance `own`, less that at `carried`. In
// a sequence, that's the error of the running total before it. A value alone carries none.
pub spec fn are_off_by(
  results: [Fraction],
  count: Int,
  value: Ratio,
  own: Ratio,
  carried: Ratio,
  gap: Ratio,
) -> Bool {
  count > 0 and every at, rounded in results {
    number = Ratio { top: at, bottom: count }
    is_off_by(rounded.exact(), value, error_by(own, number).minus(error_by(carried, number)), gap)
  }
}

proof fn errors_add_up(
  results: [Fraction],
  count: Int,
  value: Ratio,
  own: Ratio,
  carried: Ratio,
  gap: Ratio,
) {
  require own.is_in_unit(), carried.is_in_unit(), results.size <= count
  require are_off_by(results, count, value, own, carried, gap)
  claim is_off_by(
    exact_sum(results),
    whole(results.size).times(value),
    total_error(own, results.size, count).minus(total_error(carried, results.size, count)),
    gap,
  )

  if results.size > 0 {
    done = results.size - 1
    number = Ratio { top: done, bottom: count }
    errors_add_up(results[..done], count, value, own, carried, gap)
    one_more_error(own, done, count)

    // The error that's carried grows in the same way.
    one_more_error(carried, done, count)
    one_more_result(
      (exact_sum(results[..done]), results[done].exact()),
      done,
      value,
      total_error(own, done, count).minus(total_error(carried, done, count)),
      error_by(own, number).minus(error_by(carried, number)),
      total_error(own, done + 1, count).minus(total_error(carried, done + 1, count)),
      gap,
    )
  }
}

proof fn one_more_result(
  results: (Ratio, Ratio),
  done: Int,
  value: Ratio,
  before: Ratio,
  error: Ratio,
  after: Ratio,
  gap: Ratio,
) {
  require is_off_by(results.0, whole(done).times(value), before, gap)
  require is_off_by(results.1, value, error, gap)
  require after.top == before.top + error.top,
    after.bottom == before.bottom,
    after.bottom == error.bottom
  claim is_off_by(results.0.plus(results.1), whole(done + 1).times(value), after, gap)

  total = results.0.plus(results.1).minus(whole(done + 1).times(value))
  errors_split(results.0, results.1, done, value)
  ratio.sum_of_equals(
    total,
    results.0.minus(whole(done).times(value)),
    before.times(gap),
    results.1.minus(value),
    error.times(gap),
  )
}

proof fn errors_split(first: Ratio, second: Ratio, done: Int, value: Ratio) {
  claim first.plus(second)
    .minus(whole(done + 1).times(value))
    .equals(first.minus(whole(done).times(value)).plus(second.minus(value)))

  (total, truth) = (first.plus(second), whole(done).times(value))
  ratio.differences_add_up(first, second, truth, value)
  ratio.equal_differences(whole(done + 1).times(value), truth.plus(value), total)
}

// All the results together are off by less than one gap, so their average is off by less than
// gap / count.
pub proof fn results_average_out(
  results: [Fraction],
  value: Ratio,
  own: Ratio,
  carried: Ratio,
  gap: Ratio,
) {
  require own.is_in_unit(), carried.is_in_unit(), whole(0).is_below(gap)
  require are_off_by(results, results.size, value, own, carried, gap)
  claim exact_sum(results).is_near(whole(results.size).times(value), gap)

  count = results.size
  errors_add_up(results, count, value, own, carried, gap)
  errors_cancel(own, count)

  // The errors that are carried cancel in the same way.
  errors_cancel(carried, count)
  errors = total_error(own, count, count).minus(total_error(carried, count, count))

  // Both totals are from 0 to 1, so they're less than 1 apart.
  prove errors.abs().is_below(whole(1))
  ratio.scaling_keeps_order(errors.abs(), whole(1), gap)
  ratio.equals_are_as_small(
    exact_sum(results).minus(whole(count).times(value)),
    errors.times(gap),
    gap,
  )
}

pub proof fn choice_is_off_by(neighbors: Neighbors, value: Ratio, number: Ratio) {
  require neighbors.surround(value), number.is_in_unit()
  claim is_off_by(
    neighbors.chosen_by(number).exact(),
    value,
    error_by(neighbors.chance_up.exact(), number).minus(error_by(whole(0), number)),
    neighbors.above.exact().minus(neighbors.below.exact()),
  )

  sides_are_off_by(
    neighbors.below.exact(),
    neighbors.above.exact(),
    neighbors.chance_up.exact(),
    value,
  )
}

proof fn sides_are_off_by(below: Ratio, above: Ratio, chance: Ratio, value: Ratio) {
  require below.plus(chance.times(above.minus(below))).equals(value)
  claim is_off_by(below, value, whole(0).minus(chance), above.minus(below))
  claim if chance.top != 0 {
    is_off_by(above, value, whole(1).minus(chance), above.minus(below))
  }

  gap = above.minus(below)
  error_in_steps(below, above, chance, value, gap)
}

// In a list, each running total is rounded as one value would be, to the totals that the grid's
// values can make. This is its chance of going up.
pub spec fn total_chance(values: [Fraction], grid: EvenGrid) -> Ratio {
  claim result.is_in_unit()

  start = whole(values.size).times(grid.origin.exact())
  fractional_part(in_steps(exact_sum(values).minus(start), grid.step.exact()))
}

spec fn in_steps(distance: Ratio, step: Ratio) -> Ratio {
  require whole(0).is_below(step)

  distance.times(Ratio { top: step.bottom, bottom: step.top })
}

spec fn fractional_part(number: Ratio) -> Ratio {
  Ratio { top: number.top.floor_mod(number.bottom), bottom: number.bottom }
}

// A result is the difference of two running totals, and so is its error.
pub proof fn result_is_off_by(
  results: [Fraction],
  values: [Fraction],
  grid: EvenGrid,
  number: Ratio,
  at: Int,
) {
  require are_chosen_by(results, values, grid, number), number.is_in_unit(), 0 <= at < values.size
  claim is_off_by(
    results[at].exact(),
    values[at].exact(),
    error_by(total_chance(values[..at + 1], grid), number)
      .minus(error_by(total_chance(values[..at], grid), number)),
    grid.step.exact(),
  )

  total_is_off_by(results[..at], values[..at], grid, number)
  total_is_off_by(results[..at + 1], values[..at + 1], grid, number)
  errors_subtract(
    (exact_sum(results[..at]), results[at].exact()),
    (exact_sum(values[..at]), values[at].exact()),
    error_by(total_chance(values[..at], grid), number),
    error_by(total_chance(values[..at + 1], grid), number),
    grid.step.exact(),
  )
}

proof fn errors_subtract(
  rounded: (Ratio, Ratio),
  exact: (Ratio, Ratio),
  before: Ratio,
  after: Ratio,
  step: Ratio,
) {
  require is_off_by(rounded.0, exact.0, before, step)
  require is_off_by(rounded.0.plus(rounded.1), exact.0.plus(exact.1), after, step)
  claim is_off_by(rounded.1, exact.1, after.minus(before), step)

  (earlier, later) =
    (rounded.0.minus(exact.0), rounded.0.plus(rounded.1).minus(exact.0.plus(exact.1)))
  ratio.subtracting_undoes_adding(later, earlier, rounded.1.minus(exact.1))
  ratio.difference_of_equals(
    rounded.1.minus(exact.1),
    later,
    after.times(step),
    earlier,
    before.times(step),
  )
  ratio.scaling_distributes(after, before, step)
}

proof fn total_is_off_by(results: [Fraction], values: [Fraction], grid: EvenGrid, number: Ratio) {
  spec step = grid.step.exact()

  require results.size == values.size, number.is_in_unit()
  require every rounded in results { grid.has(rounded.exact()) }
  require is_drift_for(exact_sum(results).minus(exact_sum(values)), step, number)

  claim is_off_by(
    exact_sum(results),
    exact_sum(values),
    error_by(total_chance(values, grid), number),
    step,
  )

  steps_add_up(results, grid.origin.exact(), step)
  only_one_step_fits(
    exact_sum(results),
    exact_sum(values),
    whole(values.size).times(grid.origin.exact()),
    step,
    number,
  )
}

proof fn only_one_step_fits(total: Ratio, truth: Ratio, start: Ratio, step: Ratio, number: Ratio) {
  require whole(0).is_below(step), number.is_in_unit(), is_on_step(total, start, step)
  require is_drift_for(total.minus(truth), step, number)
  claim is_off_by(
    total,
    truth,
    error_by(fractional_part(in_steps(truth.minus(start), step)), number),
    step,
  )

  position = in_steps(truth.minus(start), step)
  error = error_by(fractional_part(position), number)
  prove every n: Whole {
    if total.equals(start.plus(whole(n.value).times(step))) { is_off_by(total, truth, error, step) }
  } by {
    steps = whole(n.value).minus(position)
    equal_drifts_fit_alike(total.minus(truth), steps.times(step), step, number)
    ratio.scaling_keeps_order(whole(0).minus(number), steps, step)
    ratio.scaling_keeps_order(steps, whole(1).minus(number), step)
    only_one_whole_fits(n.value, position, number)
  }
}

proof fn only_one_whole_fits(n: Int, position: Ratio, number: Ratio) {
  spec error = whole(n).minus(position)

  require number.is_in_unit()
  require whole(0).minus(number).is_at_most(error), error.is_below(whole(1).minus(number))

  claim error == error_by(fractional_part(position), number)

  up = n - position.top.floor_div(position.bottom)
  prove error == whole(up).minus(fractional_part(position))

  // An error of less than 1 leaves only the whole numbers on each side of the position.
  prove 0 <= up <= 1
}
