// The grid values on each side of a value, and the choice between them.

part proofs/neighbors

import ./bits { BitSource, is_spelled_by }
import ./fraction { Fraction }
import ./ratio { Ratio, order_is_transitive, whole }
import ./threshold { Threshold }

// The two results that a value can have. For a value on the grid, both are the value itself.
pub type Neighbors {
  pub readonly below: Fraction,
  pub readonly above: Fraction,
  pub readonly chance_up: Fraction,
}
  claim @chance_up.exact().is_in_unit()

// Returns the neighbors of a value that's at least `below`, and less than `above`.
internal fn Neighbors.between(below: Fraction, value: Fraction, above: Fraction) -> Neighbors {
  proved require below.exact().is_at_most(value.exact()) and value.exact().is_below(above.exact())
  claim result.surround(value.exact())
  claim result.below == below
  claim result.above == if below.exact().equals(value.exact()) { below } else { above }

  if value.compare(below) == 0 { return Neighbors.on_grid(below) }
  rise = value.sub(below)
  gap = above.sub(below)
  chance_up = rise.div(gap)
  proof share_of_gap(
    below.exact(),
    value.exact(),
    above.exact(),
    rise.exact(),
    gap.exact(),
    chance_up.exact(),
  )
  Neighbors { below, above, chance_up }
}

internal fn Neighbors.on_grid(value: Fraction) -> Neighbors {
  claim result.below == value and result.above == value and result.chance_up.exact().top == 0

  Neighbors { below: value, above: value, chance_up: Fraction.zero() }
}

// Goes up with a chance of `chance_up`, and otherwise down.
internal fn Neighbors.choose<B: BitSource>(self, edit bits: B) -> Fraction fails B.Failure {
  claim if succeeds {
    result == @below or (result == @above and whole(0).is_below(@chance_up.exact()))
  }

  claim if succeeds {
    every number: Ratio {
      if is_spelled_by(number, old bits) { result == @chosen_by(number) }
    }
  }

  var threshold = Threshold()
  if threshold.is_below(@chance_up, edit bits) { @above } else { @below }
}

// The claims above are written in terms of these definitions, which are never compiled.

// Whether the neighbors are on each side of a value, or both on it, with odds that average out to
// it.
pub spec fn Neighbors.surround(self, value: Ratio) -> Bool {
  (below, above, chance) = (@below.exact(), @above.exact(), @chance_up.exact())
  average = below.plus(chance.times(above.minus(below)))
  is_on_grid = below.equals(value) and above.equals(value) and chance.equals(whole(0))
  average.equals(value) and (is_on_grid or @have_between(value))
}

pub spec fn Neighbors.have_between(self, point: Ratio) -> Bool {
  @below.exact().is_below(point) and point.is_below(@above.exact())
}

// The neighbor that a number from 0 to 1 chooses. A share `chance_up` of them choose the one above.
pub spec fn Neighbors.chosen_by(self, number: Ratio) -> Fraction {
  if number.is_below(@chance_up.exact()) { @above } else { @below }
}

// Whether the neighbors are one step apart, unless there's no choice between them.
pub spec fn Neighbors.are_apart_by(self, step: Ratio) -> Bool {
  @chance_up.exact().top == 0 or @above.exact().equals(@below.exact().plus(step))
}
