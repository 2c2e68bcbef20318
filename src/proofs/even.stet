// Lemmas about evenly spaced points.

part of even

proof fn position_leads_to_value(
  value: Ratio,
  origin: Ratio,
  step: Ratio,
  offset: Ratio,
  position: Ratio,
) {
  require offset.equals(value.minus(origin)), position.times(step).equals(offset)
  claim is_at(value, position, origin, step)

  prove position.times(step).equals(value.minus(origin))
}

proof fn steps_lead_to_neighbors(
  n: Int,
  origin: Ratio,
  step: Ratio,
  distance: Ratio,
  below: Ratio,
  above: Ratio,
) {
  require distance.equals(whole(n).times(step)),
    below.equals(origin.plus(distance)),
    above.equals(below.plus(step))
  claim is_at(below, whole(n), origin, step) and is_at(above, whole(n + 1), origin, step)

  prove is_at(below, whole(n), origin, step)
}

proof fn order_follows_position(
  position: Ratio,
  point: Ratio,
  other_position: Ratio,
  other: Ratio,
  origin: Ratio,
  step: Ratio,
) {
  require whole(0).is_below(step)
  require is_at(point, position, origin, step), is_at(other, other_position, origin, step)
  claim point.is_below(other) == position.is_below(other_position)
  claim other.is_below(point) == other_position.is_below(position)

  first = origin.plus(position.times(step))
  second = origin.plus(other_position.times(step))
  ratio.scaling_keeps_order(position, other_position, step)
  ratio.adding_keeps_order(position.times(step), other_position.times(step), origin)
  ratio.equals_compare_alike(point, first, other, second)
}

internal proof fn nothing_is_between_steps(
  n: Int,
  below: Ratio,
  above: Ratio,
  origin: Ratio,
  step: Ratio,
) {
  require whole(0).is_below(step)
  require is_at(below, whole(n), origin, step), is_at(above, whole(n + 1), origin, step)
  claim is_on_step(below, origin, step) and is_on_step(above, origin, step)
  claim every point: Ratio {
    if is_on_step(point, origin, step) { not (below.is_below(point) and point.is_below(above)) }
  }

  whole_position_is_on_step(below, Whole { value: n }, origin, step)
  whole_position_is_on_step(above, Whole { value: n + 1 }, origin, step)
  prove every point: Ratio {
    every m: Whole {
      if is_at(point, whole(m.value), origin, step) {
        not (below.is_below(point) and point.is_below(above))
      }
    }
  } by {
    order_follows_position(whole(n), below, whole(m.value), point, origin, step)
    order_follows_position(whole(n + 1), above, whole(m.value), point, origin, step)
  }
}

proof fn whole_position_is_on_step(point: Ratio, n: Whole, origin: Ratio, step: Ratio) {
  require is_at(point, whole(n.value), origin, step)
  claim is_on_step(point, origin, step)
}

internal proof fn equal_points_share_a_step(
  point: Ratio,
  other: Ratio,
  origin: Ratio,
  step: Ratio,
) {
  require point.equals(other), is_on_step(point, origin, step)
  claim is_on_step(other, origin, step)
}

internal proof fn multiple_is_on_step(point: Ratio, count: Int, step: Ratio) {
  require point.equals(whole(count).times(step))
  claim is_on_step(point, whole(0), step) and is_on_step(whole(0).minus(point), whole(0), step)

  whole_position_is_on_step(point, Whole { value: count }, whole(0), step)
  whole_position_is_on_step(whole(0).minus(point), Whole { value: -count }, whole(0), step)
}

internal proof fn coarse_steps_are_fine_steps(
  point: Ratio,
  coarse: Ratio,
  count: Int,
  fine: Ratio,
) {
  require is_on_step(point, whole(0), coarse), coarse.equals(whole(count).times(fine))
  claim is_on_step(point, whole(0), fine)

  prove every n: Whole {
    if is_at(point, whole(n.value), whole(0), coarse) { is_on_step(point, whole(0), fine) }
  } by {
    prove whole(n.value).times(coarse).equals(whole(n.value * count).times(fine))
    multiple_is_on_step(point, n.value * count, fine)
  }
}

pub proof fn any_step_is_an_origin(point: Ratio, start: Ratio, origin: Ratio, step: Ratio) {
  require is_on_step(point, origin, step), is_on_step(start, origin, step)
  claim is_on_step(point, start, step)

  prove every m: Whole {
    every n: Whole {
      if is_at(point, whole(m.value), origin, step) and is_at(start, whole(n.value), origin, step) {
        is_on_step(point, start, step)
      }
    }
  } by {
    prove is_at(point, whole(m.value - n.value), start, step)
    whole_position_is_on_step(point, Whole { value: m.value - n.value }, start, step)
  }
}

pub proof fn steps_add_up(values: [Fraction], origin: Ratio, step: Ratio) {
  require every value in values { is_on_step(value.exact(), origin, step) }
  claim is_on_step(fraction.exact_sum(values), whole(values.size).times(origin), step)

  if values.size > 0 {
    last = values.size - 1
    steps_add_up(values[..last], origin, step)
    two_steps_add_up(fraction.exact_sum(values[..last]), values[last].exact(), last, origin, step)
  }
}

proof fn two_steps_add_up(first: Ratio, second: Ratio, count: Int, origin: Ratio, step: Ratio) {
  require is_on_step(first, whole(count).times(origin), step), is_on_step(second, origin, step)
  claim is_on_step(first.plus(second), whole(count + 1).times(origin), step)

  (start, next_start) = (whole(count).times(origin), whole(count + 1).times(origin))
  prove every m: Whole {
    every n: Whole {
      if is_at(first, whole(m.value), start, step) and is_at(second, whole(n.value), origin, step) {
        is_on_step(first.plus(second), next_start, step)
      }
    }
  } by {
    points = (start.plus(whole(m.value).times(step)), origin.plus(whole(n.value).times(step)))
    position = Whole { value: m.value + n.value }
    ratio.equality_is_transitive(
      first.plus(second),
      points.0.plus(points.1),
      next_start.plus(whole(position.value).times(step)),
    )
  }
}

pub proof fn near_steps_are_equal(first: Ratio, second: Ratio, step: Ratio) {
  require is_on_step(first, whole(0), step), is_on_step(second, whole(0), step)
  require whole(0).is_below(step), first.is_near(second, step)
  claim first.equals(second)

  prove every n: Whole {
    if is_at(second, whole(n.value), whole(0), step) { first.equals(second) }
  } by {
    nothing_is_between_steps(n.value, second, second.plus(step), whole(0), step)
    nothing_is_between_steps(n.value - 1, second.minus(step), second, whole(0), step)
  }
}
