// Rounds values in nested groups, and keeps every subtotal close to the true one.
//
// Read from left to right, each group is a run of consecutive values. A Sequence keeps every run
// within a step, so one pass takes care of all the levels at once.
//
// A tree can be deeper than the call stack, so each walk keeps its own list of unfinished groups.

part proofs/nested

import ./bits { BitSource, is_spelled_by }
import ./even { EvenGrid }
import ./fraction { Fraction }
import ./grid { Grid, OutOfRange }
import ./ratio { Ratio, whole }
import ./sequence {
  Sequence, are_chosen_by, choice_is_added, every_run_is_near, run_is_within_a_step, runs_join,
}

// A value, or a group of values and smaller groups.
pub type Nested = value(Fraction) | group(List<Nested>)

// Returns a group that has just these values, in order.
pub fn Nested.group_of(values: [Fraction]) -> Nested {
  claim result is :group(members)
    and members.size == values.size
    and every at, value in values { members[at] is :value(member) and member == value }

  :group(values.map(value => :value(value)))
}

// Returns the sum of the values at every depth.
pub fn Nested.total(self) -> Fraction {
  claim result.exact().equals(@exact_total())

  top = match self {
    :value(value) => return value
    :group(members) => members[..]
  }

  var group = PartlyAdded { members: top }, outer = List<PartlyAdded>()
  loop {
    invariant group.is_inside(outer, top)

    match group.members.get(group.added) {
      some(:value(value)) => group.add(value)
      some(:group(members)) => outer.push(replace(edit group, PartlyAdded { members }))
      none => {
        parent = outer.pop() else return group.total
        finished = replace(edit group, parent)
        group.add(finished.total)
      }
    }
  }
}

// A group, with the total of its first so many members.
type PartlyAdded { members: [Nested], added: Size = 0, total: Fraction = Fraction.zero() }
  claim @added <= @members.size and @total.exact().equals(total_of(@members[..@added]))

// Adds the next member's total.
fn PartlyAdded.add(edit self, take subtotal: Fraction) {
  proved require @added < @members.size and subtotal.exact().equals(@members[@added].exact_total())

  spec amount = subtotal.exact()

  // Even adding to 0 would take several passes over a long value, at each level that it's inside.
  total = if @added == 0 { subtotal } else { @total.add(subtotal) }
  proof ratio.sum_of_equals(
    total.exact(),
    @total.exact(),
    total_of(@members[..@added]),
    amount,
    @members[@added].exact_total(),
  )
  @total = total
  @added += 1
}

// Returns the same groups with each value rounded, so that every subtotal, and the grand total, is
// less than a step from the true one.
pub fn Nested.round<B: BitSource>(self, grid: EvenGrid, edit bits: B) -> Nested
    fails OutOfRange | B.Failure {
  claim if succeeds { result.is_rounding_of(self, grid) and @is_covered_by(grid) }
  claim if fails OutOfRange(_) { not @is_covered_by(grid) }
  claim if fails OutOfRange(problem) { @is_rightly_refused_by(grid, problem) }

  // Each value gets the result that it would in a list, and so has the same odds.
  claim if succeeds {
    every number: Ratio {
      if is_spelled_by(number, old bits) { are_chosen_by(result.leaves(), @leaves(), grid, number) }
    }
  }

  top = match self {
    :value(value) => {
      results = Sequence.round_all(grid, [value], edit bits)
      proof lone_value_is_near(results, value, grid.step.exact())
      return :value(results[0])
    }
    :group(members) => members[..]
  }

  var walk = Walk(top, grid)
  loop {
    invariant walk.sequence.grid == grid and walk.top() == top and walk.is_right_so_far()
    invariant every number: Ratio {
      if is_spelled_by(number, old bits) { walk.is_chosen(bits, number) }
    }

    proof walk.group.refusal_is_the_trees(walk.outer, self, grid)
    at = walk.group.results.size
    if at == walk.group.members.size {
      if walk.outer.is_empty() { return walk.finish() }
      walk.leave_group()
    } else if walk.group.members[at] is :group(_) {
      walk.enter_group()
    } else {
      walk.round_value(edit bits)
    }
  }
}

// A tree's rounding that's under way. `outer` has the groups around `group`, from the top down.
type Walk { sequence: Sequence, group: PartlyRounded, outer: List<PartlyRounded> = [] }

// A group, with the results of its first so many members. `start` is the sequence before them.
type PartlyRounded { members: [Nested], results: List<Nested> = [], start: ProofOnly<Sequence?> }

fn Walk.new(members: [Nested], take grid: EvenGrid) -> Walk {
  claim result.sequence.grid == old grid and result.top() == members and result.is_right_so_far()
  claim result.sequence.is_undrawn() and result.sequence.exact_drift().equals(whole(0))
  claim result.rounded() == Rounded { results: [], values: [] }

  sequence = Sequence(grid)
  Walk { group: PartlyRounded { members, start: proof_only(sequence) }, sequence }
}

fn Walk.round_value<B: BitSource>(edit self, edit bits: B) fails OutOfRange | B.Failure {
  from constants  // It keeps no borrow of `bits`, so a source may hold borrows of its own.
  spec grid = (old @sequence).grid

  proved require @is_right_so_far() and @group.next() is some(:value(_))
  claim if fails OutOfRange(problem) {
    (old @group).next() is some(member)
      and not member.is_covered_by(grid)
      and member.is_rightly_refused_by(grid, problem)
  }

  claim if succeeds { @follows(old self) }
  claim if succeeds {
    every number: Ratio {
      if (old self).is_chosen(old bits, number) { @is_chosen(bits, number) }
    }
  }

  spec before = self
  spec earlier = @rounded()
  :value(value) = @group.members[@group.results.size] else panic("a value is next")
  rounded = @sequence.round(value, edit bits)
  proof {
    choice_is_added(before.sequence, @sequence, earlier.results, earlier.values, rounded, value)
    run_is_within_a_step(before.sequence, @sequence, value.exact(), rounded.exact())
  }

  spec added = earlier.then([rounded], [value])
  @group.results.push(:value(rounded))
  proof @group.has_one_more(before.group, before.sequence, @sequence)
  prove @rounded() == added
}

fn Walk.enter_group(edit self) {
  proved require @is_right_so_far() and @group.next() is some(:group(_))
  claim @follows(old self) and @sequence == old @sequence and @rounded() == (old self).rounded()

  :group(members) = @group.members[@group.results.size] else panic("a group is next")
  @outer.push(replace(edit @group, PartlyRounded { members, start: proof_only(@sequence) }))
}

fn Walk.leave_group(edit self) {
  proved require @is_right_so_far() and @group.next() is none and @outer.size > 0
  claim @follows(old self) and @sequence == old @sequence and @rounded() == (old self).rounded()

  spec (parent, start) = (@outer[@outer.size - 1], @group.start)
  proof @group.is_finished(@sequence)
  finished = replace(edit @group, @outer.remove(@outer.size - 1))
  @group.results.push(:group(finished.results))
  proof if start is some(before) { @group.has_one_more(parent, before, @sequence) }
}

fn Walk.finish(take self) -> Nested {
  spec walk = old self

  proved require walk.is_right_so_far() and walk.group.next() is none and walk.outer.size == 0
  claim result is :group(results) and are_roundings_of(results, walk.top(), walk.sequence.grid)
  claim walk.rounded() == Rounded { results: result.leaves(), values: leaves_of(walk.top()) }

  proof @group.is_finished(@sequence)
  :group(@group.results)
}

// The claims above are written in terms of these definitions, which are never compiled.

pub spec fn Nested.exact_total(self) -> Ratio {
  match self {
    :value(value) => value.exact()
    :group(members) => total_of(members)
  }
}

spec fn total_of(members: [Nested]) -> Ratio {
  if members.size == 0 { return whole(0) }
  total_of(members[..members.size - 1]).plus(members[members.size - 1].exact_total())
}

// Whether this has the original's shape, with each value at a neighbor and each total within a
// step.
pub spec fn Nested.is_rounding_of(self, original: Nested, grid: EvenGrid) -> Bool {
  @exact_total().is_near(original.exact_total(), grid.step.exact()) and match self {
    :value(rounded) => original is :value(value) and grid.rounds_to(value.exact(), rounded.exact())
    :group(results) => original is :group(members)
      and results.size == members.size
      and every i in 0..results.size { results[i].is_rounding_of(members[i], grid) }
  }
}

pub spec fn Nested.is_covered_by(self, grid: EvenGrid) -> Bool {
  match self {
    :value(value) => grid.covers(value.exact())
    :group(members) => every member in members { member.is_covered_by(grid) }
  }
}

pub spec fn Nested.is_rightly_refused_by(self, grid: EvenGrid, problem: OutOfRange) -> Bool {
  match self {
    :value(value) => grid.rightly_refuses(value, problem)
    :group(members) => any member in members { member.is_rightly_refused_by(grid, problem) }
  }
}

// The values at every depth, from left to right.
pub spec fn Nested.leaves(self) -> [Fraction] {
  match self {
    :value(value) => [value]
    :group(members) => leaves_of(members)
  }
}

spec fn leaves_of(members: [Nested]) -> [Fraction] {
  if members.size == 0 { return [] }
  leaves_of(members[..members.size - 1]) + members[members.size - 1].leaves()
}
