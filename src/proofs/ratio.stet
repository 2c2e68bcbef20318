// Laws of arithmetic, for other proofs to cite.

part of ratio

pub proof fn order_is_transitive(a: Ratio, b: Ratio, c: Ratio) {
  claim if a.is_at_most(b) and b.is_at_most(c) { a.is_at_most(c) }
  claim if a.is_at_most(b) and b.is_below(c) { a.is_below(c) }
  claim if a.is_below(b) and b.is_at_most(c) { a.is_below(c) }
}

pub proof fn equals_compare_alike(a: Ratio, same_a: Ratio, b: Ratio, same_b: Ratio) {
  require a.equals(same_a), b.equals(same_b)
  claim a.is_below(b) == same_a.is_below(same_b)
  claim b.is_below(a) == same_b.is_below(same_a)
}

pub proof fn adding_keeps_order(a: Ratio, b: Ratio, start: Ratio) {
  claim start.plus(a).is_below(start.plus(b)) == a.is_below(b)
  claim start.plus(b).is_below(start.plus(a)) == b.is_below(a)
}

pub proof fn scaling_keeps_order(a: Ratio, b: Ratio, factor: Ratio) {
  require whole(0).is_below(factor)
  claim a.times(factor).is_below(b.times(factor)) == a.is_below(b)
  claim b.times(factor).is_below(a.times(factor)) == b.is_below(a)
}

pub proof fn subtracting_reverses_order(a: Ratio, b: Ratio, start: Ratio) {
  claim start.minus(a).is_below(start.minus(b)) == b.is_below(a)
}

pub proof fn equality_is_transitive(a: Ratio, b: Ratio, c: Ratio) {
  require a.equals(b), b.equals(c)
  claim a.equals(c)
}

pub proof fn equal_differences(a: Ratio, same_a: Ratio, b: Ratio) {
  require a.equals(same_a)
  claim a.minus(b).equals(same_a.minus(b)) and b.minus(a).equals(b.minus(same_a))
}

pub proof fn equals_are_as_small(a: Ratio, same_a: Ratio, limit: Ratio) {
  require a.equals(same_a)
  claim a.abs().is_below(limit) == same_a.abs().is_below(limit)
}

pub proof fn sum_of_equals(sum: Ratio, a: Ratio, same_a: Ratio, b: Ratio, same_b: Ratio) {
  require sum.equals(a.plus(b)), a.equals(same_a), b.equals(same_b)
  claim sum.equals(same_a.plus(same_b))
}

pub proof fn difference_of_equals(
  difference: Ratio,
  a: Ratio,
  same_a: Ratio,
  b: Ratio,
  same_b: Ratio,
) {
  require difference.equals(a.minus(b)), a.equals(same_a), b.equals(same_b)
  claim difference.equals(same_a.minus(same_b))
}

pub proof fn product_of_equals(product: Ratio, a: Ratio, same_a: Ratio, b: Ratio, same_b: Ratio) {
  require product.equals(a.times(b)), a.equals(same_a), b.equals(same_b)
  claim product.equals(same_a.times(same_b))
}

pub proof fn scaling_distributes(a: Ratio, b: Ratio, factor: Ratio) {
  claim a.times(factor).minus(b.times(factor)).equals(a.minus(b).times(factor))
}

pub proof fn common_start_cancels(start: Ratio, a: Ratio, b: Ratio) {
  claim start.plus(a).minus(start.plus(b)).equals(a.minus(b))
}

pub proof fn differences_add_up(a: Ratio, b: Ratio, c: Ratio, d: Ratio) {
  claim a.plus(b).minus(c.plus(d)) == a.minus(c).plus(b.minus(d))
}

pub proof fn subtracting_undoes_adding(sum: Ratio, a: Ratio, b: Ratio) {
  require sum == a.plus(b)
  claim b.equals(sum.minus(a))
}
