// Rounds and adds up 30 years of exact daily interest with the built package, and prints how long
// each call took. The last values have over 40,000 digits. test/compound_interest.sh runs this.

import dither { ByteBits, EvenGrid, Fraction, Nested, Sequence, Table }
import random
import ../test/helpers/checks { timed, verify, verify_error }

const days = 10_950
const cents = EvenGrid(Fraction(1, 100))
const half: List<u8> = [128, 0, 0, 0, 0, 0, 0, 0]

fn main() {
  check_decimal_rate()
  check_yearly_rate()
}

fn check_decimal_rate() {
  Console.print("0.01% a day")
  rate = Fraction(1, 10_000)
  values = daily_interest(rate)
  check_sums(values, rate)

  (paid, drift) = round_three_ways(values)
  verify("the first days", paid[..33] == in_cents(List.filled(32, 10) + [11]))
  verify("the last day", paid[days - 1] == Fraction(30, 100))
  verify("the total paid", Fraction.sum(paid) == Fraction(198_902, 100))
  verify("the drift", drift.mul(Fraction(1_000_000)).floor().to_int() == 958)

  check_table("one column", Table(values.map(value => [value])), values)
  check_table("one row", Table([values]), values)
}

fn check_yearly_rate() {
  Console.print("4.25% a year")
  rate = Fraction(17, 146_000)
  values = daily_interest(rate)
  check_sums(values, rate)

  (paid, _) = round_three_ways(values)
  verify("the first days", paid[..5] == in_cents([12, 11, 12, 12, 11]))
  verify("the last day", paid[days - 1] == Fraction(42, 100))
  verify("the total paid", Fraction.sum(paid) == Fraction(257_844, 100))
}

fn daily_interest(rate: Fraction) -> List<Fraction> {
  growth = Fraction(1).add(rate)
  var values: List<Fraction> = [Fraction(1_000).mul(rate)]
  for day in 1..days { values.push(values[day - 1].mul(growth)) }
  values
}

fn check_sums(values: [Fraction], rate: Fraction) {
  growth = Fraction(1).add(rate)
  compounded = Fraction.from_integers(growth.numerator.pow(days), growth.denominator.pow(days))
  truth = Fraction(1_000).mul(compounded.sub(Fraction(1)))
  verify("the sum", timed("sum", () => Fraction.sum(values), 10s) == truth)

  group = Nested.group_of(values)
  verify("the group's total", timed("group's total", () => group.total(), 10s) == truth)
}

// Returns the results that a sequence, a list and a group all give, and the sequence's last drift.
fn round_three_ways(values: [Fraction]) -> (List<Fraction>, Fraction) {
  var sequence = Sequence(cents), bits = ByteBits(half)
  paid = timed("sequence", () => values.map(value => sequence.round(value, edit bits)), 10s)

  bits = ByteBits(half)
  verify("the list", timed("list", () => Sequence.round_all(cents, values, edit bits), 10s) == paid)

  bits = ByteBits(half)
  group = Nested.group_of(values)
  rounded = timed("group", () => group.round(cents, edit bits), 10s)
  verify("the group", rounded == Nested.group_of(paid))
  (paid, sequence.drift())
}

fn check_table(name: Str, cells: Table, values: [Fraction]) {
  var rng = random.new(1), error = Fraction(0)
  paid = timed(name, () => cells.round(cents, edit rng), 30s)
  verify("the table's total", in_cents([198_901, 198_902]).has(paid.total()))
  for day, payment in paid.rows.join([]) {
    error = error.add(payment.sub(values[day]))
    verify_error(error, cents.step)
  }
}

fn in_cents(amounts: [Int]) -> List<Fraction> { amounts.map(amount => Fraction(amount, 100)) }
