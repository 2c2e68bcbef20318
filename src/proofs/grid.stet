// A lemma about what a grid's values round to.

part of grid

internal proof fn Grid.neighbors_are_roundings(self, value: Ratio, neighbors: Neighbors) {
  require neighbors.surround(value), @has(neighbors.below.exact()), @has(neighbors.above.exact())
  require every point: Ratio {
    if @has(point) { not neighbors.have_between(point) }
  }

  claim @rounds_to(value, neighbors.below.exact()) and @rounds_to(value, neighbors.above.exact())
  claim if @has(value) {
    neighbors.below.exact().equals(value) and neighbors.above.exact().equals(value)
  }

  prove every point: Ratio {
    if @has(point) {
      (if point.is_at_most(value) {
        point.is_at_most(neighbors.below.exact()) and point.is_at_most(neighbors.above.exact())
      })
        and if value.is_at_most(point) {
          neighbors.above.exact().is_at_most(point) and neighbors.below.exact().is_at_most(point)
        }
    }
  } by {
    neighbors.are_nearest(value, point)
  }
}
