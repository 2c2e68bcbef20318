// A grid whose values are listed by hand.

import ./bad_grid { BadGrid }
import ./fraction { Fraction }
import ./grid { Grid, OutOfRange }
import ./neighbors { Neighbors }
import ./ratio { Ratio, order_is_transitive }

pub type ListedGrid { pub readonly points: List<Fraction> }
  claim @points.size > 0 and is_ascending(@points)

// The values may be in any order, and may repeat.
pub fn ListedGrid.new(values: [Fraction]) -> ListedGrid fails BadGrid {
  claim fails == values.is_empty()
  claim if succeeds { is_permutation(result.points, values) }

  if values.is_empty() { fail :no_values }
  var points = copy values
  points.sort_with((a, b) => a.compare(b) < 0)
  check_ascending(points)
  ListedGrid { points }
}

// A proof can't follow a sort whose comparisons allocate, so this checks its result.
fn check_ascending(points: [Fraction]) {
  claim is_ascending(points)

  for at, point in points {
    if at == 0 { continue }
    if points[at - 1].compare(point) > 0 { panic("the points have just been sorted") }
  }
}

spec fn is_ascending(points: [Fraction]) -> Bool {
  every j in 0..points.size {
    every i in 0..j { points[i].exact().is_at_most(points[j].exact()) }
  }
}

// Returns how many points are at or below a value, by binary search.
fn ListedGrid.count_up_to(self, value: Fraction) -> Size {
  claim result <= @points.size
  claim every i in 0..@points.size { @points[i].exact().is_at_most(value.exact()) == (i < result) }

  var low: Size = 0, high = @points.size
  while low < high {
    invariant low == 0 or @points[low - 1].exact().is_at_most(value.exact())
    invariant high == @points.size or value.exact().is_below(@points[high].exact())

    middle = (low + high) / 2
    if @points[middle].compare(value) <= 0 { low = middle + 1 } else { high = middle }
  }

  prove every i in low..@points.size { value.exact().is_below(@points[i].exact()) } by {
    order_is_transitive(value.exact(), @points[low].exact(), @points[i].exact())
  }

  low
}

pub ListedGrid is Grid {
  spec fn has(self, point: Ratio) -> Bool {
    any listed in @points { listed.exact().equals(point) }
  }

  spec fn covers(self, value: Ratio) -> Bool {
    (any listed in @points { listed.exact().is_at_most(value) })
      and any listed in @points { value.is_at_most(listed.exact()) }
  }

  fn neighbors(self, value: Fraction) -> Neighbors fails OutOfRange {
    next = @count_up_to(value)
    if next == 0 { fail :too_low(value) }
    below = @points[next - 1]
    if next < @points.size { return Neighbors.between(below, value, @points[next]) }
    if below.compare(value) < 0 { fail :too_high(value) }
    Neighbors.on_grid(value)
  }
}
