// No call that keeps a total may spend a long gcd on each value, whatever the rate of interest and
// however its days are arranged. The limits are counted in such gcds, so they suit any machine.

import dither { EvenGrid, Fraction, Sequence, Table }
import random
import ./helpers/checks { time_within }
import ./helpers/ledger { ledger_of }

const count = 40
const cents = EvenGrid(Fraction(1, 100))

type Order = forward | backward | shuffled | two_accounts | with_fees

// A table's check adds up its cells four ways.
table Call     | totals: Int {
  one_by_one   | 1
  sum          | 1
  every_drift  | 1
  ledger_total | 1
  ledger       | 1
  two_columns  | 4
}

fn main() {
  var rng = random.new(1)
  check_interest(edit rng)
  check_decay(edit rng)
  check_nearly_short(edit rng)
}

fn check_interest(edit rng: random.Rng) {
  for periods in [1, 12, 360, 365, 366] {
    rate = Fraction(1 + rng.below(999), 10_000 * periods)
    days = late_days(rate)
    gcd_time = time_of_gcd(days[..8])
    var worst = 0.0
    for order in Order.all {
      values = arrange(days, order, edit rng)
      for call in Call.all {
        limit = gcd_time * (2 * count * call.totals) / 3
        time = time_within("{call} at {rate}, {order}", limit, () => run(call, values, edit rng))
        worst = max(worst, time.float_seconds() / limit.float_seconds())
      }
    }

    Console.print("at {rate}, the slowest call took {(100.0 * worst).to_fixed(0)}% of its limit")
  }
}

// A balance loses 3% a day. The total lost is within 1e-90 of 1, but has far more digits after
// that.
fn check_decay(edit rng: random.Rng) {
  left = late_days(Fraction(-3, 100))
  losses = [Fraction(1).sub(left[0])] + left.map(balance => balance.mul(Fraction(3, 100)))
  limit = time_of_gcd(left[..8]) * (2 * count) / 3
  time = time_within("a decay", limit, () => run(:sum, losses, edit rng))
  Console.print("a decay took {time}, with a limit of {limit}")
}

// A gcd of these totals ends after a few steps, so looking for a shortcut would only slow them
// down.
fn check_nearly_short(edit rng: random.Rng) {
  tiny = Fraction.power(10, -45_000)
  values = List.filled_by(2_000, _ => Fraction(rng.below(100_000), 1_000).add(tiny))
  limit = time_of_gcd(late_days(Fraction(1, 10))[..8]) * values.size / 40
  time = time_within("nearly short values", limit, () => run(:sum, values, edit rng))
  Console.print("nearly short values took {time}, with a limit of {limit}")
}

// Returns consecutive powers of 1 + rate, from where they take some 150,000 bits.
fn late_days(rate: Fraction) -> List<Fraction> {
  growth = Fraction(1).add(rate)
  first = Size(150_000 / growth.denominator.magnitude.bit_length())
  var days: List<Fraction> = [
    Fraction.from_integers(growth.numerator.pow(first), growth.denominator.pow(first)),
  ]
  for day in 1..count { days.push(days[day - 1].mul(growth)) }
  days
}

fn arrange(days: [Fraction], order: Order, edit rng: random.Rng) -> List<Fraction> {
  match order {
    :forward => days
    :backward => days.reversed()
    :shuffled => {
      var values = copy days
      rng.shuffle(edit values)
      values
    }
    :two_accounts => days[..count / 2].flat_map(day => [day, day.mul(Fraction(-7))])
    :with_fees => days.flat_map(day => [day, Fraction(rng.below(1_000), 300)])
  }
}

fn run(call: Call, values: [Fraction], edit rng: random.Rng) {
  match call {
    :one_by_one => {
      var total = Fraction(0)
      for value in values { total = total.sub(value) }
    }
    :sum => _ = Fraction.sum(values)
    :every_drift => {
      var sequence = Sequence(cents)
      for value in values {
        _ = sequence.round(value, edit rng)
        _ = sequence.drift()
      }
    }
    :ledger_total => _ = ledger_of(values).total()
    :ledger => _ = ledger_of(values).round(cents, edit rng)
    :two_columns => _ = Table(values.chunks(2).map(row => copy row)).round(cents, edit rng)
  }
}

fn time_of_gcd(values: [Fraction]) -> Duration {
  start = Clock.monotonic()
  for value in values {
    common = value.numerator.magnitude.gcd(value.denominator.magnitude)
    if common.to_u64() != 1 { panic("a fraction is in lowest terms") }
  }

  (Clock.monotonic() - start) / values.size
}
