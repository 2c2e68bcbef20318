// Rounds one value after another, and keeps their running total close to the true one.
//
// This is systematic sampling. Counted in steps, the rounded total is always ceil(true total - t),
// for one random threshold t from 0 to 1. That averages out to the true total. Each result is the
// difference of two such totals, so it averages out to its own value.

part proofs/sequence

import ./bits { BitSource, is_spelled_by }
import ./even { EvenGrid }
import ./fraction { Fraction, exact_sum }
import ./grid { Grid, OutOfRange }
import ./neighbors { Neighbors }
import ./ratio { Ratio, order_is_transitive, whole }
import ./threshold { Threshold }

// `owed` is how many steps the results so far are short of the values, and may be negative.
pub type Sequence { pub readonly grid: EvenGrid, threshold: Threshold, owed: Fraction }
  claim @threshold.is_between(@owed.exact(), @owed.exact().plus(whole(1)))

pub fn Sequence.new(take grid: EvenGrid) -> Sequence {
  claim result.grid == old grid and result.exact_drift().equals(whole(0))
  claim result.is_undrawn()

  Sequence { grid, threshold: Threshold(), owed: Fraction.zero() }
}

// Rounds the next value. If that fails, the value isn't counted, and the sequence can carry on. If
// it was `bits` that failed, pass the same value again with more of them, and there's no bias.
// A value that depends on earlier results can be biased, though the total stays close.
pub fn Sequence.round<B: BitSource>(edit self, value: Fraction, edit bits: B) -> Fraction
    fails OutOfRange | B.Failure {
  claim (fails OutOfRange) == not @grid.covers(value.exact())
  claim if fails OutOfRange(problem) { @grid.rightly_refuses(value, problem) }
  claim if succeeds { @grid.rounds_to(value.exact(), result.exact()) }
  claim if succeeds and @grid.has(value.exact()) { result.exact().equals(value.exact()) }
  claim if succeeds { @continues(old self, value.exact(), result.exact()) }
  claim if fails { @continues(old self, whole(0), whole(0)) }

  // One number decides every result, however many calls draw its digits, and even if some fail.
  claim every number: Ratio {
    if (old self).has_threshold(old bits, number) {
      @has_threshold(bits, number)
        and if succeeds { is_drift_for(@exact_drift(), @grid.step.exact(), number) }
    }
  }

  neighbors = @grid.neighbors(value)
  is_up = @goes_up(neighbors.chance_up, edit bits)
  proof {
    @grid.neighbors_are_roundings(value.exact(), neighbors)
    @drifts_by_the_error(old self, value.exact(), neighbors, is_up)
    @drift_fits_threshold()
  }

  if is_up { neighbors.above } else { neighbors.below }
}

// Rounds a list so that every running total is less than a step from the true one, and so is the
// total of every other run of consecutive values.
pub fn Sequence.round_all<B: BitSource>(
  grid: EvenGrid,
  values: [Fraction],
  edit bits: B,
) -> List<Fraction> fails OutOfRange | B.Failure {
  claim if fails OutOfRange(problem) {
    any value in values {
      not grid.covers(value.exact()) and grid.rightly_refuses(value, problem)
    }
  }

  claim if succeeds { result.size == values.size }
  claim if succeeds {
    every at, value in values {
      grid.covers(value.exact()) and grid.rounds_to(value.exact(), result[at].exact())
    }
  }

  claim if succeeds { every_run_is_near(result, values, grid.step.exact()) }
  claim if succeeds {
    every number: Ratio {
      if is_spelled_by(number, old bits) { are_chosen_by(result, values, grid, number) }
    }
  }

  var sequence = Sequence(grid), results = List<Fraction>()
  spec var history: List<Sequence> = [sequence]
  for at, value in values {
    invariant sequence.grid == grid
      and results.size == at
      and history.size == at + 1
      and history[at] == sequence

    invariant history[0].grid == grid and is_history(history, values[..at], results)
    invariant every number: Ratio {
      if is_spelled_by(number, old bits) {
        sequence.has_threshold(bits, number) and sequence.has_chosen(results, values[..at], number)
      }
    }

    spec before = sequence
    rounded = sequence.round(value, edit bits)
    proof choice_is_added(before, sequence, results, values[..at], rounded, value)
    spec history = history + [sequence]
    results.push(rounded)
  }

  proof runs_are_within_a_step(history, values, results)
  results
}

pub spec fn every_run_is_near(results: [Fraction], values: [Fraction], distance: Ratio) -> Bool {
  opaque
  results.size == values.size and every end in 0..=values.size {
    every start in 0..=end {
      exact_sum(results[start..end]).is_near(exact_sum(values[start..end]), distance)
    }
  }
}

// Whether these are the results that a number from 0 to 1 chooses for the values.
pub spec fn are_chosen_by(
  results: [Fraction],
  values: [Fraction],
  grid: EvenGrid,
  number: Ratio,
) -> Bool {
  results.size == values.size
    and (every rounded in results { grid.has(rounded.exact()) })
    and every end in 0..=values.size {
      drift = exact_sum(results[..end]).minus(exact_sum(values[..end]))
      is_drift_for(drift, grid.step.exact(), number)
    }
}

// A number lets a running total be up to that share of a step too low, or less than the rest of the
// step too high. Only one neighbor of each value keeps it so.
pub spec fn is_drift_for(drift: Ratio, step: Ratio, number: Ratio) -> Bool {
  whole(0).minus(number).times(step).is_at_most(drift)
    and drift.is_below(whole(1).minus(number).times(step))
}

// Adds a part of a step to what's owed, and pays a whole one once that passes the threshold.
fn Sequence.goes_up<B: BitSource>(edit self, share: Fraction, edit bits: B) -> Bool
    fails B.Failure {
  proved require share.exact().is_in_unit()
  claim @follows(old self)
  claim if fails { @owed == old @owed }
  claim if succeeds {
    @owed.exact()
      .equals((old @owed).exact().plus(share.exact()).minus(whole(if result { 1 } else { 0 })))
  }

  claim if succeeds and result { share.exact().top != 0 }
  claim every number: Ratio {
    if (old self).has_threshold(old bits, number) { @has_threshold(bits, number) }
  }

  spec before = self
  due = @owed.add(share)
  is_up = @threshold.is_below(due, edit bits)

  spec exact_due = due.exact()
  @owed = if is_up { due.sub(Fraction.one()) } else { due }
  proof {
    paying_keeps_bounds(
      @threshold,
      before.owed.exact(),
      share.exact(),
      exact_due,
      is_up,
      @owed.exact(),
    )
  }

  is_up
}

// Returns the total of the results so far, minus the total of the values.
pub fn Sequence.drift(self) -> Fraction {
  claim result.exact().equals(@exact_drift())
  claim result.exact().abs().is_below(@grid.step.exact())

  drift = @owed.mul(@grid.step).neg()
  proof @drift_is_under_a_step(drift.exact())
  drift
}

pub spec fn Sequence.exact_drift(self) -> Ratio {
  whole(0).minus(@owed.exact().times(@grid.step.exact()))
}

// Whether this is what `earlier` became, by rounding values that total `exact` to results that
// total `rounded`.
pub spec fn Sequence.continues(self, earlier: Sequence, exact: Ratio, rounded: Ratio) -> Bool {
  @follows(earlier) and @exact_drift().minus(earlier.exact_drift()).equals(rounded.minus(exact))
}

// Whether two sequences have the same grid, and the same threshold as far as the earlier one knew.
pub spec fn Sequence.follows(self, earlier: Sequence) -> Bool {
  @grid == earlier.grid and @threshold.is_between(earlier.threshold.low(), earlier.threshold.high())
}

// Whether the bits that the sequence has drawn, followed by those to come, spell this number.
pub spec fn Sequence.has_threshold<B: BitSource>(self, bits: B, number: Ratio) -> Bool {
  @threshold.spells(bits, number)
}

// Whether the sequence has rounded just these values so far, to the results that a number chooses.
internal spec fn Sequence.has_chosen(
  self,
  results: [Fraction],
  values: [Fraction],
  number: Ratio,
) -> Bool {
  are_chosen_by(results, values, @grid, number)
    and @exact_drift().equals(exact_sum(results).minus(exact_sum(values)))
}

// Whether the sequence has drawn no bits, so that its threshold is what the next ones spell.
pub spec fn Sequence.is_undrawn(self) -> Bool {
  @threshold.low() == whole(0) and @threshold.high() == whole(1)
}
