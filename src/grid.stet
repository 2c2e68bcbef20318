// What every kind of grid has in common: finding a value's neighbors, and choosing between them.

part batch, proofs/grid

import ./bits { BitSource, is_spelled_by }
import ./fraction { Fraction }
import ./neighbors { Neighbors }
import ./ratio { Ratio }

// A set of allowed values.
pub trait Grid {
  // Whether this is one of the allowed values.
  spec has(self, point: Ratio) -> Bool

  // Whether this lies between the grid's ends, or on one.
  spec covers(self, value: Ratio) -> Bool

  // Returns the nearest allowed value on each side, and the odds between them.
  neighbors(self, value: Fraction) -> Neighbors fails OutOfRange
    claim fails == not @covers(value.exact())
    claim if fails OutOfRange(problem) { @rightly_refuses(value, problem) }
    claim if succeeds { result.surround(value.exact()) }
    claim if succeeds { @has(result.below.exact()) and @has(result.above.exact()) }
    claim if succeeds {
      every point: Ratio {
        if @has(point) { not result.have_between(point) }
      }
    }
}

// A value that's beyond one of the grid's ends. No choice of grid values could average out to it.
pub type OutOfRange = too_low(Fraction) | too_high(Fraction)

OutOfRange is Shown {
  fn text(self) -> Text {
    match self {
      :too_low(value) => "{value} is out of range: it's below the grid's lowest value"
      :too_high(value) => "{value} is out of range: it's above the grid's highest value"
    }
  }
}

// Rounds a value to one of its neighbors, so that the average result is the value itself. It takes
// no bits for a value that's on the grid, and otherwise at most two on average.
pub fn Grid.round<B: BitSource>(self, value: Fraction, edit bits: B) -> Fraction
    fails OutOfRange | B.Failure {
  claim (fails OutOfRange) == not @covers(value.exact())
  claim if fails OutOfRange(problem) { @rightly_refuses(value, problem) }
  claim if succeeds { @rounds_to(value.exact(), result.exact()) }
  claim if succeeds and @has(value.exact()) { result.exact().equals(value.exact()) }

  // It goes up just when the bits spell a number that's below the chance of going up.
  claim if succeeds {
    every number: Ratio {
      if is_spelled_by(number, old bits) { result == @neighbors(value).chosen_by(number) }
    }
  }

  neighbors = @neighbors(value)
  proof @neighbors_are_roundings(value.exact(), neighbors)
  neighbors.choose(edit bits)
}

// Returns the neighbors of each value in a batch, or in a table's row.
internal fn Grid.all_neighbors(self, values: [Fraction]) -> List<Neighbors> fails OutOfRange {
  claim succeeds == every value in values { @covers(value.exact()) }
  claim if fails OutOfRange(problem) { @refuses_first(values, problem) }
  claim if succeeds {
    result.size == values.size and every at, value in values {
      result[at] == @neighbors(value) and @may_choose_between(value, result[at])
    }
  }

  var found = List<Neighbors>()
  for at, value in values {
    invariant found.size == at and every i in 0..at {
      @covers(values[i].exact())
        and found[i] == @neighbors(values[i])
        and @may_choose_between(values[i], found[i])
    }

    neighbors = @neighbors(value)
    proof @neighbors_are_roundings(value.exact(), neighbors)
    found.push(neighbors)
  }

  found
}

// The claims above are written in terms of these definitions, which are never compiled.

// Whether `rounded` is on the grid, and `value` gets there without passing or leaving a grid value.
pub spec fn Grid.rounds_to(self, value: Ratio, rounded: Ratio) -> Bool {
  @has(rounded) and every point: Ratio {
    if @has(point) {
      not (value.is_at_most(point) and point.is_below(rounded))
        and not (rounded.is_below(point) and point.is_at_most(value))
    }
  }
}

// Whether `rounded` is a neighbor of the value, and the value itself if that's on the grid.
pub spec fn Grid.may_become(self, value: Fraction, rounded: Fraction) -> Bool {
  @rounds_to(value.exact(), rounded.exact())
    and if @has(value.exact()) { rounded.exact().equals(value.exact()) }
}

// Whether the value may become either neighbor, and their odds average out to it.
internal spec fn Grid.may_choose_between(self, value: Fraction, neighbors: Neighbors) -> Bool {
  neighbors.surround(value.exact())
    and @may_become(value, neighbors.below)
    and @may_become(value, neighbors.above)
}

// Whether a refusal names this value, and it's past every grid value on the side that's named. This
// doesn't use `covers`, so it would catch a grid that misstates its own ends.
pub spec fn Grid.rightly_refuses(self, value: Fraction, problem: OutOfRange) -> Bool {
  match problem {
    :too_low(named) => named == value and every point: Ratio {
      if @has(point) { value.exact().is_below(point) }
    }
    :too_high(named) => named == value and every point: Ratio {
      if @has(point) { point.is_below(value.exact()) }
    }
  }
}

// Whether a refusal is for the first of these values that's out of range.
pub spec fn Grid.refuses_first(self, values: [Fraction], problem: OutOfRange) -> Bool {
  any at, value in values {
    (every earlier in values[..at] { @covers(earlier.exact()) })
      and not @covers(value.exact())
      and @rightly_refuses(value, problem)
  }
}
