// An evenly spaced grid.

part proofs/even

import ./bad_grid { BadGrid }
import ./fraction { Fraction }
import ./grid { Grid, OutOfRange }
import ./neighbors { Neighbors }
import ./ratio { Ratio, Whole, whole }

// The values `origin + n * step` for whole numbers n, within the ends if there are any.
pub type EvenGrid {
  pub readonly step: Fraction,
  pub readonly origin: Fraction,
  pub readonly lowest: Fraction?,
  pub readonly highest: Fraction?,
}
  claim whole(0).is_below(@step.exact())
  claim if @lowest is some(end) { is_on_step(end.exact(), @origin.exact(), @step.exact()) }
  claim if @highest is some(end) { is_on_step(end.exact(), @origin.exact(), @step.exact()) }

// `EvenGrid(Fraction(1, 100))` has every whole number of cents. An end has to be one of the steps,
// or the values just inside it would have no neighbor on that side.
pub fn EvenGrid.new(
  step: Fraction,
  origin: Fraction = Fraction.zero(),
  lowest: Fraction? = none,
  highest: Fraction? = none,
) -> EvenGrid fails BadGrid {
  claim succeeds
    == (whole(0).is_below(step.exact())
      and (if lowest is some(end) { is_on_step(end.exact(), origin.exact(), step.exact()) })
      and (if highest is some(end) { is_on_step(end.exact(), origin.exact(), step.exact()) })
      and if lowest is some(low) and highest is some(high) { low.exact().is_at_most(high.exact()) })

  claim if succeeds { result.step == step and result.origin == origin }
  claim if succeeds { result.lowest == lowest and result.highest == highest }

  if step.is_zero() or step.is_negative() { fail :step_not_positive }
  if lowest is some(end) { check_end(end, origin, step) }
  if highest is some(end) { check_end(end, origin, step) }
  if lowest is some(low) and highest is some(high) and high.compare(low) < 0 { fail :no_values }
  EvenGrid { step, origin, lowest, highest }
}

fn check_end(end: Fraction, origin: Fraction, step: Fraction) fails BadGrid {
  proved require whole(0).is_below(step.exact())
  claim succeeds == is_on_step(end.exact(), origin.exact(), step.exact())

  below = neighbors_by_step(end, origin, step).below
  if below.compare(end) != 0 { fail :end_between_steps(end) }
}

pub EvenGrid is Grid {
  spec fn has(self, point: Ratio) -> Bool {
    is_on_step(point, @origin.exact(), @step.exact()) and @covers(point)
  }

  spec fn covers(self, value: Ratio) -> Bool {
    (if @lowest is some(end) { end.exact().is_at_most(value) })
      and if @highest is some(end) { value.is_at_most(end.exact()) }
  }

  fn neighbors(self, value: Fraction) -> Neighbors fails OutOfRange {
    claim if succeeds { result.are_apart_by(@step.exact()) }

    if @lowest is some(end) and value.compare(end) < 0 { fail :too_low(value) }
    if @highest is some(end) and value.compare(end) > 0 { fail :too_high(value) }
    neighbors = neighbors_by_step(value, @origin, @step)
    proof if @lowest is some(end) { neighbors.are_nearest(value.exact(), end.exact()) }
    proof if @highest is some(end) { neighbors.are_nearest(value.exact(), end.exact()) }
    neighbors
  }
}

// Whether a point is `position` steps from the origin.
spec fn is_at(point: Ratio, position: Ratio, origin: Ratio, step: Ratio) -> Bool {
  point.equals(origin.plus(position.times(step)))
}

pub spec fn is_on_step(point: Ratio, origin: Ratio, step: Ratio) -> Bool {
  any n: Whole { is_at(point, whole(n.value), origin, step) }
}

// Returns a value's neighbors among steps that have no ends.
internal fn neighbors_by_step(value: Fraction, origin: Fraction, step: Fraction) -> Neighbors {
  proved require whole(0).is_below(step.exact())
  claim result.surround(value.exact()) and result.are_apart_by(step.exact())
  claim is_on_step(result.below.exact(), origin.exact(), step.exact())
  claim is_on_step(result.above.exact(), origin.exact(), step.exact())
  claim every point: Ratio {
    if is_on_step(point, origin.exact(), step.exact()) { not result.have_between(point) }
  }

  offset = value.sub(origin)
  position = offset.div(step)
  steps = position.floor()
  spec n = steps.value()
  distance = Fraction.from_integer(steps).mul(step)
  below = origin.add(distance)
  above = below.add(step)

  proof {
    position_leads_to_value(
      value.exact(),
      origin.exact(),
      step.exact(),
      offset.exact(),
      position.exact(),
    )
    steps_lead_to_neighbors(
      n,
      origin.exact(),
      step.exact(),
      distance.exact(),
      below.exact(),
      above.exact(),
    )
    order_follows_position(
      whole(n),
      below.exact(),
      position.exact(),
      value.exact(),
      origin.exact(),
      step.exact(),
    )
    order_follows_position(
      position.exact(),
      value.exact(),
      whole(n + 1),
      above.exact(),
      origin.exact(),
      step.exact(),
    )
    nothing_is_between_steps(n, below.exact(), above.exact(), origin.exact(), step.exact())
  }

  Neighbors.between(below, value, above)
}
