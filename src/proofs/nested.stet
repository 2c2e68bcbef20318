// What's known partway through a walk of a tree.

part of nested

// Whether `outer` leads down from the top to this group, each group being the next member of the
// one before.
spec fn PartlyAdded.is_inside(self, outer: [PartlyAdded], top: [Nested]) -> Bool {
  decreases outer.size

  parent = outer.last() else return @members == top
  has_group_at(parent.members, parent.added, @members)
    and parent.is_inside(outer[..outer.size - 1], top)
}

spec fn has_group_at(members: [Nested], at: Int, inner: [Nested]) -> Bool {
  0 <= at < members.size and members[at] is :group(found) and found == inner
}

// The variables of the loop in `Nested.round`.
spec data Progress { sequence: Sequence, group: PartlyRounded, outer: List<PartlyRounded> }

// The members of the outermost group.
spec fn Progress.top(self) -> [Nested] { @group.top(@outer) }

spec fn PartlyRounded.top(self, outer: [PartlyRounded]) -> [Nested] {
  if outer.size == 0 { @members } else { outer[0].members }
}

// Whether this is a rounding of these members on this grid, and every result so far is right.
spec fn Progress.is_right_for(self, top: [Nested], grid: EvenGrid) -> Bool {
  @sequence.grid == grid
    and @top() == top
    and @group.has_led_to(@sequence)
    and @group.is_inside(@outer)
}

// Whether each group is the next member of the one around it, and starts with the sequence as that
// one left it.
spec fn PartlyRounded.is_inside(self, outer: [PartlyRounded]) -> Bool {
  decreases outer.size

  parent = outer.last() else return true
  has_group_at(parent.members, parent.results.size, @members)
    and @start is some(start)
    and parent.has_led_to(start)
    and parent.is_inside(outer[..outer.size - 1])
}

// Whether the results so far are right, and make one run that ends at this sequence. That's why
// their total stays close.
spec fn PartlyRounded.has_led_to(self, sequence: Sequence) -> Bool {
  @results.size <= @members.size
    and @start is some(start)
    and sequence.continues(start, total_of(@done()), total_of(@results))
    and every i in 0..@results.size {
      @results[i].is_rounding_of(@members[i], sequence.grid)
        and @members[i].is_covered_by(sequence.grid)
    }
}

// The members that have a result.
spec fn PartlyRounded.done(self) -> [Nested] { @members[..min(@results.size, @members.size)] }

spec fn PartlyRounded.next(self) -> Nested? { @members.get(@results.size) }

// What a sequence has rounded so far, from left to right.
spec data Rounded { results: List<Fraction>, values: List<Fraction> }

spec fn Rounded.then(self, results: [Fraction], values: [Fraction]) -> Rounded {
  Rounded { results: @results + results, values: @values + values }
}

spec fn Progress.rounded(self) -> Rounded { @group.after(rounded_in(@outer)) }

spec fn PartlyRounded.after(self, earlier: Rounded) -> Rounded {
  earlier.then(leaves_of(@results), leaves_of(@done()))
}

spec fn rounded_in(groups: [PartlyRounded]) -> Rounded {
  last = groups.last() else return Rounded { results: [], values: [] }
  last.after(rounded_in(groups[..groups.size - 1]))
}

// Whether the results so far are the ones that this number chooses.
spec fn Progress.is_chosen_by(self, number: Ratio) -> Bool {
  @sequence.has_chosen(@rounded().results, @rounded().values, number)
}

// Whether the group is an earlier one with one more result.
spec fn PartlyRounded.adds_to(self, earlier: PartlyRounded, added: Nested) -> Bool {
  @members == earlier.members and @start == earlier.start and @results == earlier.results + [added]
}

// Each of the loop's three steps keeps the rounding right.

proof fn Progress.rounds_value(self, after: Progress, value: Fraction, rounded: Fraction) {
  spec grid = @sequence.grid

  require @is_right_for(@top(), grid), @group.next() is some(:value(next)) and next == value
  require after.outer == @outer, after.group.adds_to(@group, :value(rounded))
  require after.sequence.continues(@sequence, value.exact(), rounded.exact())
  require grid.covers(value.exact()), grid.rounds_to(value.exact(), rounded.exact())

  claim after.is_right_for(@top(), grid)
  claim every number: Ratio {
    if @is_chosen_by(number)
        and is_drift_for(after.sequence.exact_drift(), grid.step.exact(), number) {
      after.is_chosen_by(number)
    }
  }

  earlier = @rounded()
  choice_is_added(@sequence, after.sequence, earlier.results, earlier.values, rounded, value)
  run_is_within_a_step(@sequence, after.sequence, value.exact(), rounded.exact())
  after.group.has_one_more(@group, @sequence, after.sequence)
  prove after.rounded() == earlier.then([rounded], [value])
}

proof fn Progress.enters_group(self, after: Progress) {
  require @is_right_for(@top(), @sequence.grid)
  require @group.next() is some(:group(members)) and after.group.members == members
  require after.sequence == @sequence, after.outer == @outer + [@group]
  require after.group.results.size == 0, after.group.start is some(start) and start == @sequence

  claim after.is_right_for(@top(), @sequence.grid) and after.rounded() == @rounded()
}

proof fn Progress.leaves_group(self, after: Progress) {
  spec last = @outer.size - 1

  require @is_right_for(@top(), @sequence.grid), @group.next() is none, last >= 0
  require after.sequence == @sequence, after.outer == @outer[..last]
  require after.group.results.last() is some(added)
    and added is :group(results)
    and results == @group.results
    and after.group.adds_to(@outer[last], added)

  claim after.is_right_for(@top(), @sequence.grid) and after.rounded() == @rounded()

  @group.is_finished(@sequence)
  if @group.start is some(start) { after.group.has_one_more(@outer[last], start, @sequence) }
}

// A group has gained its next member's result, which took the sequence from `before` to `after`.
proof fn PartlyRounded.has_one_more(
  self,
  earlier: PartlyRounded,
  before: Sequence,
  after: Sequence,
) {
  spec at = earlier.results.size

  require @members == earlier.members, @start == earlier.start, at < @members.size
  require @results.size == at + 1, @results[..at] == earlier.results, earlier.has_led_to(before)
  require @results[at].is_rounding_of(@members[at], after.grid),
    @members[at].is_covered_by(after.grid)
  require after.continues(before, @members[at].exact_total(), @results[at].exact_total())

  claim @has_led_to(after)
  claim leaves_of(@results) == leaves_of(earlier.results) + @results[at].leaves()
  claim leaves_of(@done()) == leaves_of(earlier.done()) + @members[at].leaves()

  if @start is some(start) {
    runs_join(
      start,
      before,
      after,
      (total_of(earlier.done()), @members[at].exact_total()),
      (total_of(earlier.results), @results[at].exact_total()),
    )
  }
}

spec fn are_roundings_of(results: [Nested], members: [Nested], grid: EvenGrid) -> Bool {
  total_of(results).is_near(total_of(members), grid.step.exact())
    and results.size == members.size
    and every i in 0..results.size {
      results[i].is_rounding_of(members[i], grid) and members[i].is_covered_by(grid)
    }
}

proof fn PartlyRounded.is_finished(self, sequence: Sequence) {
  require @has_led_to(sequence), @next() is none
  claim are_roundings_of(@results, @members, sequence.grid)

  if @start is some(start) {
    run_is_within_a_step(start, sequence, total_of(@members), total_of(@results))
  }
}

// A value that's out of range in a group is out of range in the whole tree.
proof fn PartlyRounded.refusal_is_the_trees(
  self,
  outer: [PartlyRounded],
  tree: Nested,
  grid: EvenGrid,
) {
  require tree is :group(members) and members == @top(outer), @is_inside(outer)
  decreases outer.size
  claim if @next() is some(member) and tree.is_covered_by(grid) { member.is_covered_by(grid) }
  claim if @next() is some(member) {
    every problem: OutOfRange {
      if member.is_rightly_refused_by(grid, problem) { tree.is_rightly_refused_by(grid, problem) }
    }
  }

  if outer.last() is some(parent) {
    parent.refusal_is_the_trees(outer[..outer.size - 1], tree, grid)
  }
}

// A list of one value has just the one run.
proof fn lone_value_is_near(results: [Fraction], value: Fraction, step: Ratio) {
  require every_run_is_near(results, [value], step)
  claim results.size == 1 and results[0].exact().is_near(value.exact(), step)

  prove fraction.exact_sum(results[0..1]).is_near(fraction.exact_sum([value][0..1]), step)
}
