// Rounds values in nested groups, and keeps every subtotal close to the true one.
//
// Read from left to right, each group is a run of consecutive values. A Sequence keeps every run
// within a step, so one pass takes care of all the levels at once.

import ./bits { BitSource, is_spelled_by }
import ./even { EvenGrid }
import ./fraction { Fraction }
import ./grid { Grid, OutOfRange }
import ./ratio { Ratio, whole }
import ./sequence { Sequence, are_chosen_by, choice_is_added, run_is_within_a_step, runs_join }

// A value, or a group of values and smaller groups.
pub type Nested = value(Fraction) | group(List<Nested>)

// Returns a group that has just these values, in order.
pub fn Nested.group_of(values: [Fraction]) -> Nested {
  claim result is :group(members)
    and members.size == values.size
    and every at, value in values { members[at] is :value(member) and member == value }

  :group(values.map(value => :value(value)))
}

// Returns the sum of the values at every depth.
pub fn Nested.total(self) -> Fraction {
  claim result.exact().equals(@exact_total())

  match self {
    :value(value) => value
    :group(members) => {
      var total = Fraction.zero()
      for at, member in members {
        spec before = total.exact()
        subtotal = member.total()
        total = total.add(subtotal)
        proof ratio.sum_of_equals(
          total.exact(),
          before,
          total_of(members[..at]),
          subtotal.exact(),
          member.exact_total(),
        )
      }

      total
    }
  }
}

// Returns the same groups with each value rounded, so that every subtotal, and the grand total, is
// less than a step from the true one.
pub fn Nested.round<B: BitSource>(self, grid: EvenGrid, edit bits: B) -> Nested
    fails OutOfRange | B.Failure {
  claim if succeeds { result.is_rounding_of(self, grid) and @is_covered_by(grid) }
  claim if fails OutOfRange(_) { not @is_covered_by(grid) }
  claim if fails OutOfRange(problem) { @is_rightly_refused_by(grid, problem) }

  // Each value gets the result that it would in a list, and so has the same odds.
  claim if succeeds {
    every number: Ratio {
      if is_spelled_by(number, old bits) { are_chosen_by(result.leaves(), @leaves(), grid, number) }
    }
  }

  var sequence = Sequence(grid)
  @round_in(edit sequence, edit bits, proof_only(Earlier { results: [], values: [] }))
}

// What a sequence has rounded before it gets to a part of the tree.
spec data Earlier { results: List<Fraction>, values: List<Fraction> }

fn Nested.round_in<B: BitSource>(
  self,
  edit sequence: Sequence,
  edit bits: B,
  earlier: ProofOnly<Earlier>,
) -> Nested fails OutOfRange | B.Failure {
  spec grid = (old sequence).grid

  claim if succeeds { result.is_rounding_of(self, grid) and @is_covered_by(grid) }
  claim if fails OutOfRange(_) { not @is_covered_by(grid) }
  claim if fails OutOfRange(problem) { @is_rightly_refused_by(grid, problem) }
  claim if succeeds {
    sequence.continues(old sequence, @exact_total(), result.exact_total())
  }

  claim if succeeds {
    every number: Ratio {
      if earlier.is_chosen(old sequence, old bits, number) {
        earlier.then(result.leaves(), @leaves()).is_chosen(sequence, bits, number)
      }
    }
  }

  rounded: Nested = match self {
    :value(value) => {
      next = sequence.round(value, edit bits)
      proof choice_is_added(old sequence, sequence, earlier.results, earlier.values, next, value)
      :value(next)
    }
    :group(members) => {
      var results = List<Nested>()
      for at, member in members {
        invariant results.size == at
        invariant every i in 0..at {
          results[i].is_rounding_of(members[i], grid) and members[i].is_covered_by(grid)
        }

        // The members so far are one run of the sequence, which is why their total stays close.
        invariant sequence.continues(old sequence, total_of(members[..at]), total_of(results))
        invariant every number: Ratio {
          if earlier.is_chosen(old sequence, old bits, number) {
            earlier.then(leaves_of(results), leaves_of(members[..at]))
              .is_chosen(sequence, bits, number)
          }
        }

        spec before = sequence
        spec so_far = earlier.then(leaves_of(results), leaves_of(members[..at]))
        next = member.round_in(edit sequence, edit bits, proof_only(so_far))
        proof runs_join(
          old sequence,
          before,
          sequence,
          (total_of(members[..at]), member.exact_total()),
          (total_of(results), next.exact_total()),
        )
        results.push(next)
      }

      :group(results)
    }
  }

  proof run_is_within_a_step(old sequence, sequence, @exact_total(), rounded.exact_total())
  rounded
}

// The claims above are written in terms of these definitions, which are never compiled.

pub spec fn Nested.exact_total(self) -> Ratio {
  match self {
    :value(value) => value.exact()
    :group(members) => total_of(members)
  }
}

spec fn total_of(members: [Nested]) -> Ratio {
  if members.size == 0 { return whole(0) }
  total_of(members[..members.size - 1]).plus(members[members.size - 1].exact_total())
}

// Whether this has the original's shape, with each value at a neighbor and each total within a
// step.
pub spec fn Nested.is_rounding_of(self, original: Nested, grid: EvenGrid) -> Bool {
  @exact_total().is_near(original.exact_total(), grid.step.exact()) and match self {
    :value(rounded) => original is :value(value) and grid.rounds_to(value.exact(), rounded.exact())
    :group(results) => original is :group(members)
      and results.size == members.size
      and every i in 0..results.size { results[i].is_rounding_of(members[i], grid) }
  }
}

pub spec fn Nested.is_covered_by(self, grid: EvenGrid) -> Bool {
  match self {
    :value(value) => grid.covers(value.exact())
    :group(members) => every member in members { member.is_covered_by(grid) }
  }
}

pub spec fn Nested.is_rightly_refused_by(self, grid: EvenGrid, problem: OutOfRange) -> Bool {
  match self {
    :value(value) => grid.rightly_refuses(value, problem)
    :group(members) => any member in members { member.is_rightly_refused_by(grid, problem) }
  }
}

// The values at every depth, from left to right.
pub spec fn Nested.leaves(self) -> [Fraction] {
  match self {
    :value(value) => [value]
    :group(members) => leaves_of(members)
  }
}

spec fn leaves_of(members: [Nested]) -> [Fraction] {
  if members.size == 0 { return [] }
  leaves_of(members[..members.size - 1]) + members[members.size - 1].leaves()
}

spec fn Earlier.then(self, results: [Fraction], values: [Fraction]) -> Earlier {
  Earlier { results: @results + results, values: @values + values }
}

// Whether the sequence has rounded just these values, by the number that's still its threshold.
spec fn Earlier.is_chosen<B: BitSource>(self, sequence: Sequence, bits: B, number: Ratio) -> Bool {
  sequence.has_threshold(bits, number) and sequence.has_chosen(@results, @values, number)
}
