// What every kind of grid has in common: finding a value's neighbors, and choosing between them.

import ./batch { BatchBytes, own_number }
import ./bits { BitSource, is_spelled_by }
import ./fraction { Fraction }
import ./ratio { Ratio, order_is_transitive, whole }
import ./threshold { Threshold }

// A set of allowed values.
pub trait Grid {
  // Whether this is one of the allowed values.
  spec has(self, point: Ratio) -> Bool

  // Whether this lies between the grid's ends, or on one.
  spec covers(self, value: Ratio) -> Bool

  // Returns the nearest allowed value on each side, and the odds between them.
  neighbors(self, value: Fraction) -> Neighbors fails OutOfRange
    claim fails == not @covers(value.exact())
    claim if fails OutOfRange(problem) { @rightly_refuses(value, problem) }
    claim if succeeds { result.surround(value.exact()) }
    claim if succeeds { @has(result.below.exact()) and @has(result.above.exact()) }
    claim if succeeds {
      every point: Ratio {
        if @has(point) { not result.have_between(point) }
      }
    }
}

// Rounds a value to one of its neighbors, so that the average result is the value itself. It takes
// no bits for a value that's on the grid, and otherwise at most two on average.
pub fn Grid.round<B: BitSource>(self, value: Fraction, edit bits: B) -> Fraction
    fails OutOfRange | B.Failure {
  claim (fails OutOfRange) == not @covers(value.exact())
  claim if fails OutOfRange(problem) { @rightly_refuses(value, problem) }
  claim if succeeds { @rounds_to(value.exact(), result.exact()) }
  claim if succeeds and @has(value.exact()) { result.exact().equals(value.exact()) }

  // It goes up just when the bits spell a number that's below the chance of going up.
  claim if succeeds {
    every number: Ratio {
      if is_spelled_by(number, old bits) { result == @neighbors(value).chosen_by(number) }
    }
  }

  neighbors = @neighbors(value)
  proof @neighbors_are_roundings(value.exact(), neighbors)
  neighbors.choose(edit bits)
}

// Rounds each value with a byte of its own, so that with the same bits, changing one value never
// changes another's result. The odds are exact: if a byte ties with them, the batch's other bytes
// decide, and more are only drawn if those all tie too. Nothing is promised of the totals.
//
// It fails for the first value that's out of range, before it draws any bits.
pub fn Grid.round_batch<B: BitSource>(self, values: [Fraction], edit bits: B) -> List<Fraction>
    fails OutOfRange | B.Failure {
  claim (fails OutOfRange) == any value in values { not @covers(value.exact()) }
  claim if fails OutOfRange(problem) {
    @refuses_first(values, problem) and identical(bits, old bits)
  }

  claim if succeeds {
    result.size == values.size and every at, value in values { @may_become(value, result[at]) }
  }

  // A value goes up just when its own number is below its chance. No other value has a say in that.
  claim if succeeds {
    every number: Ratio {
      if is_spelled_by(number, old bits) {
        every at, value in values {
          result[at] == @neighbors(value).chosen_by(own_number(number, at, values.size))
        }
      }
    }
  }

  choices = @all_neighbors(values)
  var bytes = BatchBytes.draw(values.size, edit bits), results = List<Fraction>()
  for at, neighbors in choices {
    invariant results.size == at and every i in 0..at { @may_become(values[i], results[i]) }
    invariant bytes.count == values.size and every number: Ratio {
      if is_spelled_by(number, old bits) {
        bytes.spells(bits, number) and every i in 0..at {
          results[i] == choices[i].chosen_by(own_number(number, i, values.size))
        }
      }
    }

    is_up = bytes.is_below(at, neighbors.chance_up, edit bits)
    results.push(if is_up { neighbors.above } else { neighbors.below })
  }

  results
}

fn Grid.all_neighbors(self, values: [Fraction]) -> List<Neighbors> fails OutOfRange {
  claim succeeds == every value in values { @covers(value.exact()) }
  claim if fails OutOfRange(problem) { @refuses_first(values, problem) }
  claim if succeeds {
    result.size == values.size and every at, value in values {
      result[at] == @neighbors(value)
        and @may_become(value, result[at].below)
        and @may_become(value, result[at].above)
    }
  }

  var found = List<Neighbors>()
  for at, value in values {
    invariant found.size == at and every i in 0..at {
      @covers(values[i].exact())
        and found[i] == @neighbors(values[i])
        and @may_become(values[i], found[i].below)
        and @may_become(values[i], found[i].above)
    }

    neighbors = @neighbors(value)
    proof @neighbors_are_roundings(value.exact(), neighbors)
    found.push(neighbors)
  }

  found
}

// Whether `rounded` is on the grid, and `value` gets there without passing or leaving a grid value.
pub spec fn Grid.rounds_to(self, value: Ratio, rounded: Ratio) -> Bool {
  @has(rounded) and every point: Ratio {
    if @has(point) {
      not (value.is_at_most(point) and point.is_below(rounded))
        and not (rounded.is_below(point) and point.is_at_most(value))
    }
  }
}

// Whether `rounded` is a neighbor of the value, and the value itself if that's on the grid.
pub spec fn Grid.may_become(self, value: Fraction, rounded: Fraction) -> Bool {
  @rounds_to(value.exact(), rounded.exact())
    and if @has(value.exact()) { rounded.exact().equals(value.exact()) }
}

// Whether a refusal names this value, and it's past every grid value on the side that's named. This
// doesn't use `covers`, so it would catch a grid that misstates its own ends.
pub spec fn Grid.rightly_refuses(self, value: Fraction, problem: OutOfRange) -> Bool {
  match problem {
    :too_low(named) => named == value and every point: Ratio {
      if @has(point) { value.exact().is_below(point) }
    }
    :too_high(named) => named == value and every point: Ratio {
      if @has(point) { point.is_below(value.exact()) }
    }
  }
}

// Whether a refusal is for the first of these values that's out of range.
pub spec fn Grid.refuses_first(self, values: [Fraction], problem: OutOfRange) -> Bool {
  any at, value in values {
    (every earlier in values[..at] { @covers(earlier.exact()) })
      and not @covers(value.exact())
      and @rightly_refuses(value, problem)
  }
}

internal proof fn Grid.neighbors_are_roundings(self, value: Ratio, neighbors: Neighbors) {
  require neighbors.surround(value), @has(neighbors.below.exact()), @has(neighbors.above.exact())
  require every point: Ratio {
    if @has(point) { not neighbors.have_between(point) }
  }

  claim @rounds_to(value, neighbors.below.exact()) and @rounds_to(value, neighbors.above.exact())
  claim if @has(value) {
    neighbors.below.exact().equals(value) and neighbors.above.exact().equals(value)
  }

  prove every point: Ratio {
    if @has(point) {
      (if point.is_at_most(value) {
        point.is_at_most(neighbors.below.exact()) and point.is_at_most(neighbors.above.exact())
      })
        and if value.is_at_most(point) {
          neighbors.above.exact().is_at_most(point) and neighbors.below.exact().is_at_most(point)
        }
    }
  } by {
    neighbors.are_nearest(value, point)
  }
}

// The two results that a value can have. For a value on the grid, both are the value itself.
pub type Neighbors {
  pub readonly below: Fraction,
  pub readonly above: Fraction,
  pub readonly chance_up: Fraction,
}
  claim whole(0).is_at_most(@chance_up.exact()) and @chance_up.exact().is_below(whole(1))

// Whether the neighbors are on each side of a value, or both on it, with odds that average out to
// it.
pub spec fn Neighbors.surround(self, value: Ratio) -> Bool {
  (below, above, chance) = (@below.exact(), @above.exact(), @chance_up.exact())
  average = below.plus(chance.times(above.minus(below)))
  is_on_grid = below.equals(value) and above.equals(value) and chance.equals(whole(0))
  average.equals(value) and (is_on_grid or @have_between(value))
}

pub spec fn Neighbors.have_between(self, point: Ratio) -> Bool {
  @below.exact().is_below(point) and point.is_below(@above.exact())
}

// The neighbor that a number from 0 to 1 chooses. A share `chance_up` of them choose the one above.
pub spec fn Neighbors.chosen_by(self, number: Ratio) -> Fraction {
  if number.is_below(@chance_up.exact()) { @above } else { @below }
}

// Whether the neighbors are one step apart, unless there's no choice between them.
pub spec fn Neighbors.are_apart_by(self, step: Ratio) -> Bool {
  @chance_up.exact().top == 0 or @above.exact().equals(@below.exact().plus(step))
}

// A point that isn't between the neighbors is no nearer to the value than they are.
internal proof fn Neighbors.are_nearest(self, value: Ratio, point: Ratio) {
  require @surround(value), not @have_between(point)
  claim if point.is_at_most(value) {
    point.is_at_most(@below.exact()) and point.is_at_most(@above.exact())
  }

  claim if value.is_at_most(point) {
    @above.exact().is_at_most(point) and @below.exact().is_at_most(point)
  }
}

// Goes up with a chance of `chance_up`, and otherwise down.
fn Neighbors.choose<B: BitSource>(self, edit bits: B) -> Fraction fails B.Failure {
  claim if succeeds {
    result == @below or (result == @above and whole(0).is_below(@chance_up.exact()))
  }

  claim if succeeds {
    every number: Ratio {
      if is_spelled_by(number, old bits) { result == @chosen_by(number) }
    }
  }

  var threshold = Threshold()
  if threshold.is_below(@chance_up, edit bits) { @above } else { @below }
}

// Returns the neighbors of a value that's at least `below`, and less than `above`.
internal fn Neighbors.between(below: Fraction, value: Fraction, above: Fraction) -> Neighbors {
  proved require below.exact().is_at_most(value.exact()) and value.exact().is_below(above.exact())
  claim result.surround(value.exact())
  claim result.below == below
  claim result.above == if below.exact().equals(value.exact()) { below } else { above }

  if value.compare(below) == 0 { return Neighbors.on_grid(below) }
  rise = value.sub(below)
  gap = above.sub(below)
  chance_up = rise.div(gap)
  proof share_of_gap(
    below.exact(),
    value.exact(),
    above.exact(),
    rise.exact(),
    gap.exact(),
    chance_up.exact(),
  )
  Neighbors { below, above, chance_up }
}

proof fn share_of_gap(
  below: Ratio,
  value: Ratio,
  above: Ratio,
  rise: Ratio,
  gap: Ratio,
  share: Ratio,
) {
  require below.is_below(value), value.is_below(above)
  require rise.equals(value.minus(below)),
    gap.equals(above.minus(below)),
    share.times(gap).equals(rise)
  claim whole(0).is_below(share) and share.is_below(whole(1))
  claim below.plus(share.times(above.minus(below))).equals(value)

  prove whole(0).is_below(rise)
  prove value.minus(below).is_below(above.minus(below))

  order_is_transitive(rise, value.minus(below), above.minus(below))
  order_is_transitive(rise, above.minus(below), gap)
  order_is_transitive(whole(0), rise, gap)
  order_is_transitive(share.times(gap), rise, gap)
  prove share.times(above.minus(below)).equals(rise)
}

internal fn Neighbors.on_grid(value: Fraction) -> Neighbors {
  claim result.below == value and result.above == value and result.chance_up.exact().top == 0

  Neighbors { below: value, above: value, chance_up: Fraction.zero() }
}

// A value that's beyond one of the grid's ends. No choice of grid values could average out to it.
pub type OutOfRange = too_low(Fraction) | too_high(Fraction)

OutOfRange is Shown {
  fn text(self) -> Text {
    match self {
      :too_low(value) => "{value} is out of range: it's below the grid's lowest value"
      :too_high(value) => "{value} is out of range: it's above the grid's highest value"
    }
  }
}

// The most digits that a float grid can have, and the farthest from 0 that all its exponents can
// be.
internal const float_limit = 1_000_000

// Why a grid couldn't be made.
pub type BadGrid =
  | no_values
  | step_not_positive
  | end_between_steps(Fraction)
  | radix_below_two
  | too_many_digits
  | exponents_too_high
  | exponents_too_low

BadGrid is Shown {
  fn text(self) -> Text {
    limit = float_limit.with_commas()
    match self {
      :no_values => "a grid needs at least one value"
      :step_not_positive => "a grid's step must be more than 0"
      :end_between_steps(end) => "the grid can't end at {end}, which is between two of its steps"
      :radix_below_two => "a grid's radix must be at least 2"
      :too_many_digits => "a float grid can't have more than {limit} digits"
      :exponents_too_high => "a float grid's lowest exponent can't be above {limit}"
      :exponents_too_low => "a float grid's highest exponent can't be below -{limit}"
    }
  }
}
