// Why rounding by one exponent's steps finds a value's neighbors among those of all the exponents.
//
// Steps only get coarser as the exponent grows, and each power of the radix is on the steps of the
// exponents on both sides of it. So neighbors never straddle a change of step.

part of floating

// A higher power is a whole multiple of a lower one.
proof fn powers_divide(radix: Int, low: Int, high: Int) {
  require radix >= 2, low <= high
  claim power(radix, high).equals(whole(big.power(radix, high - low)).times(power(radix, low)))

  if low >= 0 {
    big.exponents_add(radix, high - low, low)
  } else if high >= 0 {
    big.exponents_add(radix, high, -low)
  } else {
    big.exponents_add(radix, high - low, -high)
  }
}

proof fn powers_grow(radix: Int, low: Int, high: Int) {
  require radix >= 2, low <= high
  claim power(radix, low).is_at_most(power(radix, high))
  claim if low < high { power(radix, low).is_below(power(radix, high)) }
  claim if low < high {
    power(radix, low).is_at_most(power(radix, high).minus(power(radix, low)))
  }

  powers_divide(radix, low, high)

  multiples_grow(power(radix, low), big.power(radix, high - low), power(radix, high))
}

proof fn multiples_grow(small: Ratio, count: Int, large: Ratio) {
  require whole(0).is_below(small), count >= 1, large.equals(whole(count).times(small))
  claim small.is_at_most(large)
  claim if count >= 2 {
    small.is_below(large) and small.is_at_most(large.minus(small))
  }
}

proof fn power_is_on_lower_steps(radix: Int, low: Int, high: Int) {
  require radix >= 2, low <= high
  claim is_on_step(power(radix, high), whole(0), power(radix, low))
  claim is_on_step(whole(0).minus(power(radix, high)), whole(0), power(radix, low))

  powers_divide(radix, low, high)
  even.multiple_is_on_step(power(radix, high), big.power(radix, high - low), power(radix, low))
}

pub proof fn FloatGrid.has_zero(self, zero: Ratio) {
  require zero.top == 0
  claim @has(zero) and @covers(zero)

  even.multiple_is_on_step(zero, 0, power(@radix, @min_exponent - @digits + 1))
  powers_grow(@radix, @max_exponent - @digits + 1, @max_exponent + 1)
}

proof fn FloatGrid.lower_exponents_are_in_range(self, magnitude: Ratio, exponent: Int) {
  require exponent < @max_exponent, magnitude.is_below(power(@radix, exponent + 1))
  claim magnitude.is_at_most(@exact_largest())

  (top, past_end) = (power(@radix, @max_exponent), power(@radix, @max_exponent + 1))
  powers_grow(@radix, exponent + 1, @max_exponent)
  powers_grow(@radix, @max_exponent, @max_exponent + 1)
  powers_grow(@radix, @max_exponent - @digits + 1, @max_exponent)
  order_is_transitive(magnitude, power(@radix, exponent + 1), top)
  ratio.subtracting_reverses_order(power(@radix, @max_exponent - @digits + 1), top, past_end)
}

// A value that's past `exact_largest` is past everything that the format can write.
proof fn FloatGrid.has_nothing_beyond(self, value: Ratio) {
  require @exact_largest().is_below(value.abs())
  claim every point: Ratio {
    if @has(point) {
      if value.top < 0 { value.is_below(point) } else { point.is_below(value) }
    }
  }

  prove every point: Ratio {
    every exponent in Int(@min_exponent)..@max_exponent + 1 {
      if @can_write(point, exponent) { point.abs().is_below(value.abs()) }
    }
  } by {
    if exponent < @max_exponent {
      @lower_exponents_are_in_range(point.abs(), exponent)
    } else {
      (step, next) = (power(@radix, exponent - @digits + 1), power(@radix, exponent + 1))
      powers_divide(@radix, exponent - @digits + 1, exponent + 1)
      lower_steps_are_a_step_less(point, next, big.power(@radix, @digits), step)
    }

    order_is_transitive(point.abs(), @exact_largest(), value.abs())
  }
}

proof fn lower_steps_are_a_step_less(point: Ratio, limit: Ratio, count: Int, step: Ratio) {
  require whole(0).is_below(step), limit.equals(whole(count).times(step))
  require is_on_step(point, whole(0), step), point.abs().is_below(limit)
  claim point.abs().is_at_most(limit.minus(step))

  even.nothing_is_between_steps(count - 1, limit.minus(step), limit, whole(0), step)
  even.nothing_is_between_steps(-count, whole(0).minus(limit), step.minus(limit), whole(0), step)
}

// What `neighbors_by_step` claims, for the steps of one exponent.
spec fn FloatGrid.are_step_neighbors(
  self,
  value: Ratio,
  exponent: Int,
  neighbors: Neighbors,
) -> Bool {
  step = power(@radix, exponent - @digits + 1)
  neighbors.surround(value)
    and is_on_step(neighbors.below.exact(), whole(0), step)
    and is_on_step(neighbors.above.exact(), whole(0), step)
    and every point: Ratio {
      if is_on_step(point, whole(0), step) { not neighbors.have_between(point) }
    }
}

proof fn neighbors_stay_within(neighbors: Neighbors, value: Ratio, limit: Ratio) {
  require neighbors.surround(value), value.abs().is_at_most(limit)
  require not neighbors.have_between(limit), not neighbors.have_between(whole(0).minus(limit))
  claim neighbors.below.exact().abs().is_at_most(limit)
    and neighbors.above.exact().abs().is_at_most(limit)

  neighbors.are_nearest(value, limit)
  neighbors.are_nearest(value, whole(0).minus(limit))
}

// A step that reaches the next power of the radix is written with the next exponent.
proof fn FloatGrid.has_step(self, point: Ratio, exponent: Int) {
  require @min_exponent <= exponent < @max_exponent
  require is_on_step(point, whole(0), power(@radix, exponent - @digits + 1))
  require point.abs().is_at_most(power(@radix, exponent + 1))
  claim @has(point)

  next = power(@radix, exponent + 1)
  if next.is_at_most(point.abs()) {
    power_is_on_lower_steps(@radix, exponent - @digits + 2, exponent + 1)
    signed = if point.top < 0 { whole(0).minus(next) } else { next }
    even.equal_points_share_a_step(signed, point, whole(0), power(@radix, exponent - @digits + 2))
    powers_grow(@radix, exponent + 1, exponent + 2)
  }
}

proof fn FloatGrid.has_step_neighbors(self, value: Ratio, exponent: Int, neighbors: Neighbors) {
  require @is_exponent_for(value.abs(), exponent), @covers(value)
  require @are_step_neighbors(value, exponent, neighbors)
  claim @has(neighbors.below.exact()) and @has(neighbors.above.exact())

  (below, above) = (neighbors.below.exact(), neighbors.above.exact())
  (step, next) = (power(@radix, exponent - @digits + 1), power(@radix, exponent + 1))
  if exponent < @max_exponent {
    power_is_on_lower_steps(@radix, exponent - @digits + 1, exponent + 1)
    neighbors_stay_within(neighbors, value, next)
    @has_step(below, exponent)
    @has_step(above, exponent)
  } else {
    powers_divide(@radix, exponent - @digits + 1, exponent + 1)
    one_step_less(next, big.power(@radix, @digits), step)
    neighbors_stay_within(neighbors, value, next.minus(step))
  }
}

proof fn one_step_less(point: Ratio, count: Int, step: Ratio) {
  require whole(0).is_below(step), point.equals(whole(count).times(step))
  claim point.minus(step).is_below(point)
  claim is_on_step(point.minus(step), whole(0), step)
  claim is_on_step(whole(0).minus(point.minus(step)), whole(0), step)

  even.multiple_is_on_step(point.minus(step), count - 1, step)
}

proof fn FloatGrid.has_nothing_between(self, value: Ratio, exponent: Int, neighbors: Neighbors) {
  require @is_exponent_for(value.abs(), exponent), @are_step_neighbors(value, exponent, neighbors)
  claim every point: Ratio {
    if @has(point) { not neighbors.have_between(point) }
  }

  prove every point: Ratio {
    every other in Int(@min_exponent)..@max_exponent + 1 {
      if @can_write(point, other) { not neighbors.have_between(point) }
    }
  } by {
    (step, start) = (power(@radix, exponent - @digits + 1), power(@radix, exponent))
    if other >= exponent {
      powers_divide(@radix, exponent - @digits + 1, other - @digits + 1)
      even.coarse_steps_are_fine_steps(
        point,
        power(@radix, other - @digits + 1),
        big.power(@radix, other - exponent),
        step,
      )
    } else {
      powers_grow(@radix, other + 1, exponent)
      power_is_on_lower_steps(@radix, exponent - @digits + 1, exponent)
      neighbors_stay_beyond(neighbors, value, start, point)
    }
  }
}

proof fn neighbors_stay_beyond(neighbors: Neighbors, value: Ratio, limit: Ratio, point: Ratio) {
  require neighbors.surround(value), point.abs().is_below(limit), limit.is_at_most(value.abs())
  require not neighbors.have_between(limit), not neighbors.have_between(whole(0).minus(limit))
  claim not neighbors.have_between(point)

  neighbors.are_nearest(value, limit)
  neighbors.are_nearest(value, whole(0).minus(limit))
  order_is_transitive(point, limit, neighbors.below.exact())
  order_is_transitive(neighbors.above.exact(), whole(0).minus(limit), point)
}
