// Lemmas about a table's totals.

part of tables

proof fn totals_add_up(totals: [Fraction], lines: [[Fraction]]) {
  require are_totals_of(totals, lines)
  claim exact_sum(totals).equals(total_of_lines(lines))

  if lines.size > 0 {
    last = lines.size - 1
    totals_add_up(totals[..last], lines[..last])
    ratio.sum_of_equals(
      exact_sum(totals),
      exact_sum(totals[..last]),
      total_of_lines(lines[..last]),
      totals[last].exact(),
      exact_sum(lines[last]),
    )
  }
}

proof fn whole_lines_are_near(
  totals: [Fraction],
  lines: [[Fraction]],
  true_totals: [Fraction],
  truth: [[Fraction]],
  distance: Ratio,
) {
  require are_totals_of(totals, lines), are_totals_of(true_totals, truth)
  require has_running_totals_near(totals, true_totals, distance)
  claim every end in 1..=lines.size {
    total_of_lines(lines[..end]).is_near(total_of_lines(truth[..end]), distance)
  } by {
    totals_add_up(totals[..end], lines[..end])
    totals_add_up(true_totals[..end], truth[..end])
    equals_are_as_near(
      exact_sum(totals[..end]),
      total_of_lines(lines[..end]),
      exact_sum(true_totals[..end]),
      total_of_lines(truth[..end]),
      distance,
    )
  }
}

proof fn equals_are_as_near(a: Ratio, same_a: Ratio, b: Ratio, same_b: Ratio, distance: Ratio) {
  require a.equals(same_a), b.equals(same_b), a.is_near(b, distance)
  claim same_a.is_near(same_b, distance)

  ratio.difference_of_equals(a.minus(b), a, same_a, b, same_b)
}

proof fn error_is_added(
  values: [Fraction],
  truth: [Fraction],
  before: Ratio,
  difference: Ratio,
  after: Ratio,
  distance: Ratio,
) {
  spec last = values.size - 1

  require last >= 0, truth.size == values.size
  require before.equals(exact_sum(values[..last]).minus(exact_sum(truth[..last])))
  require difference.equals(values[last].exact().minus(truth[last].exact()))
  require after.equals(before.plus(difference)), after.abs().is_below(distance)

  claim after.equals(exact_sum(values).minus(exact_sum(truth)))
  claim exact_sum(values).is_near(exact_sum(truth), distance)

  (earlier, true_earlier) = (exact_sum(values[..last]), exact_sum(truth[..last]))
  (value, true_value) = (values[last].exact(), truth[last].exact())
  ratio.sum_of_equals(
    after,
    before,
    earlier.minus(true_earlier),
    difference,
    value.minus(true_value),
  )
  ratio.differences_add_up(earlier, value, true_earlier, true_value)
  ratio.equals_are_as_small(after, exact_sum(values).minus(exact_sum(truth)), distance)
}
