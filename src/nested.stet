// Rounds values in nested groups, and keeps every subtotal close to the true one.
//
// Read from left to right, each group is a run of consecutive values. A Sequence keeps every run
// within a step, so one pass takes care of all the levels at once.
//
// A tree can be deeper than the call stack, so `total` and `round` each walk it with a loop. In
// both, `group` is the one that's being read, and `outer` has the unfinished groups around it.

part proofs/nested

import ./bits { BitSource, is_spelled_by }
import ./even { EvenGrid }
import ./fraction { Fraction }
import ./grid { Grid, OutOfRange }
import ./ratio { Ratio, whole }
import ./sequence {
  Sequence, are_chosen_by, choice_is_added, every_run_is_near, is_drift_for, run_is_within_a_step,
  runs_join,
}

// A value, or a group of values and smaller groups.
pub type Nested = value(Fraction) | group(List<Nested>)

// Returns a group that has just these values, in order.
pub fn Nested.group_of(values: [Fraction]) -> Nested {
  claim result is :group(members)
    and members.size == values.size
    and every at, value in values { members[at] is :value(member) and member == value }

  :group(values.map(value => :value(value)))
}

// Returns the sum of the values at every depth.
pub fn Nested.total(self) -> Fraction {
  claim result.exact().equals(@exact_total())

  top = match self {
    :value(value) => return value
    :group(members) => members[..]
  }

  var group = PartlyAdded { members: top }, outer = List<PartlyAdded>()
  loop {
    invariant group.is_inside(outer, top)

    match group.members.get(group.added) {
      some(:value(value)) => group.add(value)
      some(:group(members)) => outer.push(replace(edit group, PartlyAdded { members }))
      none => {
        parent = outer.pop() else return group.total
        finished = replace(edit group, parent)
        group.add(finished.total)
      }
    }
  }
}

// A group, with the total of its first so many members.
type PartlyAdded { members: [Nested], added: Size = 0, total: Fraction = Fraction.zero() }
  claim @added <= @members.size and @total.exact().equals(total_of(@members[..@added]))

// Adds the next member's total.
fn PartlyAdded.add(edit self, take subtotal: Fraction) {
  proved require @added < @members.size and subtotal.exact().equals(@members[@added].exact_total())

  spec amount = subtotal.exact()

  // Even adding to 0 would take several passes over a long value, at each level that it's inside.
  total = if @added == 0 { subtotal } else { @total.add(subtotal) }
  proof ratio.sum_of_equals(
    total.exact(),
    @total.exact(),
    total_of(@members[..@added]),
    amount,
    @members[@added].exact_total(),
  )
  @total = total
  @added += 1
}

// Returns the same groups with each value rounded, so that every subtotal, and the grand total, is
// less than a step from the true one.
pub fn Nested.round<B: BitSource>(self, grid: EvenGrid, edit bits: B) -> Nested
    fails OutOfRange | B.Failure {
  claim if succeeds { result.is_rounding_of(self, grid) and @is_covered_by(grid) }
  claim if fails OutOfRange(_) { not @is_covered_by(grid) }
  claim if fails OutOfRange(problem) { @is_rightly_refused_by(grid, problem) }

  // Each value gets the result that it would in a list, and so has the same odds.
  claim if succeeds {
    every number: Ratio {
      if is_spelled_by(number, old bits) { are_chosen_by(result.leaves(), @leaves(), grid, number) }
    }
  }

  top = match self {
    :value(value) => {
      results = Sequence.round_all(grid, [value], edit bits)
      proof lone_value_is_near(results, value, grid.step.exact())
      return :value(results[0])
    }
    :group(members) => members[..]
  }

  var sequence = Sequence(grid)
  var group = PartlyRounded { members: top, start: proof_only(sequence) }
  var outer = List<PartlyRounded>()
  loop {
    invariant Progress { sequence, group, outer }.is_right_for(top, grid)
    invariant every number: Ratio {
      if is_spelled_by(number, old bits) {
        sequence.has_threshold(bits, number)
          and Progress { sequence, group, outer }.is_chosen_by(number)
      }
    }

    spec before = Progress { sequence, group, outer }
    proof group.refusal_is_the_trees(outer, self, grid)
    match group.members.get(group.results.size) {
      some(:value(value)) => {
        rounded = sequence.round(value, edit bits)
        spec added = rounded
        group.results.push(:value(rounded))
        proof before.rounds_value(Progress { sequence, group, outer }, value, added)
      }
      some(:group(members)) => {
        outer.push(replace(edit group, PartlyRounded { members, start: proof_only(sequence) }))
        proof before.enters_group(Progress { sequence, group, outer })
      }
      none => {
        proof group.is_finished(sequence)
        parent = outer.pop() else return :group(group.results)
        finished = replace(edit group, parent)
        group.results.push(:group(finished.results))
        proof before.leaves_group(Progress { sequence, group, outer })
      }
    }
  }
}

// A group, with the results of its first so many members. `start` is the sequence before them.
type PartlyRounded { members: [Nested], results: List<Nested> = [], start: ProofOnly<Sequence?> }

// The claims above are written in terms of these definitions, which are never compiled.

pub spec fn Nested.exact_total(self) -> Ratio {
  match self {
    :value(value) => value.exact()
    :group(members) => total_of(members)
  }
}

spec fn total_of(members: [Nested]) -> Ratio {
  if members.size == 0 { return whole(0) }
  total_of(members[..members.size - 1]).plus(members[members.size - 1].exact_total())
}

// Whether this has the original's shape, with each value at a neighbor and each total within a
// step.
pub spec fn Nested.is_rounding_of(self, original: Nested, grid: EvenGrid) -> Bool {
  @exact_total().is_near(original.exact_total(), grid.step.exact()) and match self {
    :value(rounded) => original is :value(value) and grid.rounds_to(value.exact(), rounded.exact())
    :group(results) => original is :group(members)
      and results.size == members.size
      and every i in 0..results.size { results[i].is_rounding_of(members[i], grid) }
  }
}

pub spec fn Nested.is_covered_by(self, grid: EvenGrid) -> Bool {
  match self {
    :value(value) => grid.covers(value.exact())
    :group(members) => every member in members { member.is_covered_by(grid) }
  }
}

pub spec fn Nested.is_rightly_refused_by(self, grid: EvenGrid, problem: OutOfRange) -> Bool {
  match self {
    :value(value) => grid.rightly_refuses(value, problem)
    :group(members) => any member in members { member.is_rightly_refused_by(grid, problem) }
  }
}

// The values at every depth, from left to right.
pub spec fn Nested.leaves(self) -> [Fraction] {
  match self {
    :value(value) => [value]
    :group(members) => leaves_of(members)
  }
}

spec fn leaves_of(members: [Nested]) -> [Fraction] {
  if members.size == 0 { return [] }
  leaves_of(members[..members.size - 1]) + members[members.size - 1].leaves()
}
