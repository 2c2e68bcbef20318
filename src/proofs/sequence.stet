// Lemmas about a sequence's totals.

part of sequence

proof fn paying_keeps_bounds(
  threshold: Threshold,
  before: Ratio,
  share: Ratio,
  due: Ratio,
  is_up: Bool,
  after: Ratio,
) {
  require threshold.is_between(before, before.plus(whole(1)))
  require share.is_in_unit(), due.equals(before.plus(share))
  require if is_up { threshold.high().is_at_most(due) } else { due.is_at_most(threshold.low()) }
  require if is_up { after.equals(due.minus(whole(1))) } else { after == due }
  claim threshold.is_between(after, after.plus(whole(1)))
  claim after.equals(before.plus(share).minus(whole(if is_up { 1 } else { 0 })))
  claim if is_up { share.top != 0 }

  (low, high) = (threshold.low(), threshold.high())
  share_is_under_a_step(before, share, due)
  if is_up {
    ratio.equality_is_transitive(after, due.minus(whole(1)), before.plus(share).minus(whole(1)))
    order_is_transitive(after, due.minus(whole(1)), before)
    order_is_transitive(high, due, after.plus(whole(1)))
  } else {
    order_is_transitive(high, before.plus(whole(1)), after.plus(whole(1)))
  }
}

proof fn share_is_under_a_step(before: Ratio, share: Ratio, due: Ratio) {
  require share.is_in_unit(), due.equals(before.plus(share))
  claim before.is_at_most(due) and due.minus(whole(1)).is_at_most(before)
  claim if before.is_below(due) { share.top != 0 }

  ratio.adding_keeps_order(share, whole(1), before)
}

proof fn Sequence.drifts_by_the_error(
  self,
  earlier: Sequence,
  value: Ratio,
  neighbors: Neighbors,
  is_up: Bool,
) {
  spec share = neighbors.chance_up.exact()
  spec paid = whole(if is_up { 1 } else { 0 })
  spec rounded = if is_up { neighbors.above.exact() } else { neighbors.below.exact() }

  require @follows(earlier), neighbors.surround(value), neighbors.are_apart_by(@grid.step.exact())
  require @owed.exact().equals(earlier.owed.exact().plus(share).minus(paid))
  require if is_up { share.top != 0 }

  claim @continues(earlier, value, rounded)

  step = @grid.step.exact()
  error_in_steps(neighbors.below.exact(), neighbors.above.exact(), share, value, step)
  drift_in_steps(earlier.owed.exact(), share, paid, @owed.exact(), step)
  ratio.equality_is_transitive(
    @exact_drift().minus(earlier.exact_drift()),
    paid.minus(share).times(step),
    rounded.minus(value),
  )
}

internal proof fn error_in_steps(
  below: Ratio,
  above: Ratio,
  share: Ratio,
  value: Ratio,
  step: Ratio,
) {
  require below.plus(share.times(above.minus(below))).equals(value)
  require share.top == 0 or above.equals(below.plus(step))
  claim whole(0).minus(share).times(step).equals(below.minus(value))
  claim if share.top != 0 { whole(1).minus(share).times(step).equals(above.minus(value)) }

  prove below.plus(share.times(step)).equals(value)

  if share.top != 0 {
    ratio.equality_is_transitive(
      above.minus(value),
      below.plus(step).minus(below.plus(share.times(step))),
      whole(1).minus(share).times(step),
    )
  }
}

proof fn drift_in_steps(before: Ratio, share: Ratio, paid: Ratio, after: Ratio, step: Ratio) {
  require after.equals(before.plus(share).minus(paid))
  claim whole(0)
    .minus(after.times(step))
    .minus(whole(0).minus(before.times(step)))
    .equals(paid.minus(share).times(step))
}

// Two amounts owed are less than a step apart if each has the same threshold within a step above
// it.
proof fn same_threshold_is_near(threshold: Threshold, first: Ratio, second: Ratio, step: Ratio) {
  require whole(0).is_below(step)
  require threshold.is_between(first, first.plus(whole(1))),
    threshold.is_between(second, second.plus(whole(1)))
  claim whole(0).minus(first.times(step)).is_near(whole(0).minus(second.times(step)), step)

  under_a_step_ahead(first, second, step)
  under_a_step_ahead(second, first, step)
}

proof fn under_a_step_ahead(first: Ratio, second: Ratio, step: Ratio) {
  require whole(0).is_below(step), first.is_below(second.plus(whole(1)))
  claim first.times(step).minus(second.times(step)).is_below(step)

  ratio.scaling_keeps_order(first.minus(second), whole(1), step)
  order_is_transitive(
    first.times(step).minus(second.times(step)),
    first.minus(second).times(step),
    step,
  )
}

proof fn Sequence.drift_is_under_a_step(self, drift: Ratio) {
  require drift.equals(@exact_drift())
  claim drift.abs().is_below(@grid.step.exact())

  same_threshold_is_near(@threshold, @owed.exact(), whole(0), @grid.step.exact())
  ratio.equals_are_as_small(
    drift,
    @exact_drift().minus(whole(0).minus(whole(0).times(@grid.step.exact()))),
    @grid.step.exact(),
  )
}

// Two runs, one after the other, make one run.
internal proof fn runs_join(
  first: Sequence,
  middle: Sequence,
  last: Sequence,
  exact: (Ratio, Ratio),
  rounded: (Ratio, Ratio),
) {
  require middle.continues(first, exact.0, rounded.0), last.continues(middle, exact.1, rounded.1)
  claim last.continues(first, exact.0.plus(exact.1), rounded.0.plus(rounded.1))

  changes_add_up(first.exact_drift(), middle.exact_drift(), last.exact_drift(), exact, rounded)
}

proof fn changes_add_up(
  first: Ratio,
  middle: Ratio,
  last: Ratio,
  exact: (Ratio, Ratio),
  rounded: (Ratio, Ratio),
) {
  require middle.minus(first).equals(rounded.0.minus(exact.0)),
    last.minus(middle).equals(rounded.1.minus(exact.1))
  claim last.minus(first).equals(rounded.0.plus(rounded.1).minus(exact.0.plus(exact.1)))

  errors = (rounded.0.minus(exact.0), rounded.1.minus(exact.1))
  ratio.sum_of_equals(
    last.minus(first),
    middle.minus(first),
    errors.0,
    last.minus(middle),
    errors.1,
  )
}

internal proof fn run_is_within_a_step(
  first: Sequence,
  last: Sequence,
  exact: Ratio,
  rounded: Ratio,
) {
  require last.continues(first, exact, rounded)
  claim rounded.is_near(exact, first.grid.step.exact())

  step = first.grid.step.exact()
  same_threshold_is_near(last.threshold, last.owed.exact(), first.owed.exact(), step)
  ratio.equals_are_as_small(
    last.exact_drift().minus(first.exact_drift()),
    rounded.minus(exact),
    step,
  )
}

// Whether `history` is a sequence's state before each of the values, and after the last.
spec fn is_history(history: [Sequence], values: [Fraction], results: [Fraction]) -> Bool {
  history.size == values.size + 1 and results.size == values.size and every at in 0..values.size {
    history[at + 1].continues(history[at], values[at].exact(), results[at].exact())
  }
}

proof fn history_has_run(
  history: [Sequence],
  values: [Fraction],
  results: [Fraction],
  start: Int,
  end: Int,
) {
  require is_history(history, values, results), 0 <= start <= end <= values.size
  decreases end
  claim history[end].continues(
    history[start],
    exact_sum(values[start..end]),
    exact_sum(results[start..end]),
  )

  if start < end {
    history_has_run(history, values, results, start, end - 1)
    exact = (exact_sum(values[start..end - 1]), values[end - 1].exact())
    rounded = (exact_sum(results[start..end - 1]), results[end - 1].exact())
    runs_join(history[start], history[end - 1], history[end], exact, rounded)
  }
}

proof fn runs_are_within_a_step(history: [Sequence], values: [Fraction], results: [Fraction]) {
  require is_history(history, values, results)
  claim every_run_is_near(results, values, history[0].grid.step.exact())

  prove every end in 0..=values.size {
    every start in 0..=end {
      exact_sum(results[start..end])
        .is_near(exact_sum(values[start..end]), history[0].grid.step.exact())
    }
  } by {
    history_has_run(history, values, results, 0, start)
    history_has_run(history, values, results, start, end)
    run_is_within_a_step(
      history[start],
      history[end],
      exact_sum(values[start..end]),
      exact_sum(results[start..end]),
    )
  }
}

proof fn Sequence.drift_fits_threshold(self) {
  claim every number: Ratio {
    if @threshold.allows(number) { is_drift_for(@exact_drift(), @grid.step.exact(), number) }
  }

  prove every number: Ratio {
    if @threshold.allows(number) { is_drift_for(@exact_drift(), @grid.step.exact(), number) }
  } by {
    owing_is_drift(@owed.exact(), @grid.step.exact(), number)
  }
}

proof fn owing_is_drift(owed: Ratio, step: Ratio, number: Ratio) {
  require whole(0).is_below(step), owed.is_at_most(number), number.is_below(owed.plus(whole(1)))
  claim is_drift_for(whole(0).minus(owed.times(step)), step, number)

  ratio.scaling_keeps_order(whole(0).minus(owed), whole(1).minus(number), step)
}

internal proof fn equal_drifts_fit_alike(drift: Ratio, same: Ratio, step: Ratio, number: Ratio) {
  require drift.equals(same), is_drift_for(drift, step, number)
  claim is_drift_for(same, step, number)
}

internal proof fn choice_is_added(
  before: Sequence,
  after: Sequence,
  results: [Fraction],
  values: [Fraction],
  rounded: Fraction,
  value: Fraction,
) {
  require after.continues(before, value.exact(), rounded.exact()), after.grid.has(rounded.exact())
  claim every number: Ratio {
    if before.has_chosen(results, values, number)
        and is_drift_for(after.exact_drift(), after.grid.step.exact(), number) {
      after.has_chosen(results + [rounded], values + [value], number)
    }
  }

  prove every number: Ratio {
    if before.has_chosen(results, values, number)
        and is_drift_for(after.exact_drift(), after.grid.step.exact(), number) {
      after.has_chosen(results + [rounded], values + [value], number)
    }
  } by {
    exact = (exact_sum(values), value.exact())
    totals = (exact_sum(results), rounded.exact())
    changes_add_up(whole(0), before.exact_drift(), after.exact_drift(), exact, totals)
    drift = exact_sum(results + [rounded]).minus(exact_sum(values + [value]))
    equal_drifts_fit_alike(after.exact_drift(), drift, after.grid.step.exact(), number)
  }
}
