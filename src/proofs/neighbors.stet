// Lemmas about a value's neighbors, and the odds between them.

part of neighbors

// A point that isn't between the neighbors is no nearer to the value than they are.
internal proof fn Neighbors.are_nearest(self, value: Ratio, point: Ratio) {
  require @surround(value), not @have_between(point)
  claim if point.is_at_most(value) {
    point.is_at_most(@below.exact()) and point.is_at_most(@above.exact())
  }

  claim if value.is_at_most(point) {
    @above.exact().is_at_most(point) and @below.exact().is_at_most(point)
  }
}

proof fn share_of_gap(
  below: Ratio,
  value: Ratio,
  above: Ratio,
  rise: Ratio,
  gap: Ratio,
  share: Ratio,
) {
  require below.is_below(value), value.is_below(above)
  require rise.equals(value.minus(below)),
    gap.equals(above.minus(below)),
    share.times(gap).equals(rise)
  claim whole(0).is_below(share) and share.is_below(whole(1))
  claim below.plus(share.times(above.minus(below))).equals(value)

  prove whole(0).is_below(rise)
  prove value.minus(below).is_below(above.minus(below))

  order_is_transitive(rise, value.minus(below), above.minus(below))
  order_is_transitive(rise, above.minus(below), gap)
  order_is_transitive(whole(0), rise, gap)
  order_is_transitive(share.times(gap), rise, gap)
  prove share.times(above.minus(below)).equals(rise)
}
