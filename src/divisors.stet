// Finds what a long sum has in common with its denominator, without a long gcd.
//
// A gcd's time grows with the square of the digits that don't cancel. But a long denominator is
// usually a high power of a few primes, as a decimal's is. It's quick to see which of those divide
// the sum, and taking them out of the denominator leaves little for a gcd to do.

import big { Nat }

// A plain gcd is quick if either number has no more bits than this.
const short_bits = 16_384

// How many of a quotient's first bits are read to see whether it's nearly a short fraction.
const lead_bits = 1_024

// A remainder that's this many bits shorter than the last is too small to be chance.
const drop_bits = 64

// The product of the primes below 100, which covers decimals and years of 360, 365 or 366 days.
const small_primes = product_of_primes_below(100)

// A denominator whose small primes multiply to more bits than this, as a factorial's do, is mostly
// made of larger ones.
const max_small_base_bits = 64

// A longer `likely_base` than this isn't worth trying.
const max_likely_base_bits = 256

// A sum that cancels a prime this many times has probably lost most of its digits, and then a plain
// gcd is quick too.
const many_times = 64

// A guess at a number's power of a base leaves this many bits for its other factors.
const other_factor_bits = 256

// Returns the greatest common divisor. It's quickest if the denominator is nearly a power of
// `likely_base`, but the answer is the same for any positive base.
pub fn gcd(number: Nat, denominator: Nat, likely_base: Nat) -> Nat {
  if is_plain_gcd_slow(number, denominator)
      and few_small_primes_of(denominator) is some(small_base)
      and split_gcd(number, denominator, small_base, likely_base) is some(common) {
    return common
  }

  number.gcd(denominator)
}

fn is_plain_gcd_slow(number: Nat, denominator: Nat) -> Bool {
  not (is_short(number) or is_short(denominator) or is_nearly_short(number, denominator))
}

// Returns the product of a denominator's primes below 100, or none if it has too many.
fn few_small_primes_of(denominator: Nat) -> Nat? {
  product = denominator.gcd(small_primes)
  if product.bit_length() <= max_small_base_bits { product } else { none }
}

// Finds the gcd in two parts: among the primes that the denominator shares with the two bases, and
// then with what's left of it. Returns none if one of those primes cancels many times.
fn split_gcd(number: Nat, denominator: Nat, small_base: Nat, likely_base: Nat) -> Nat? {
  odd = odd_part(denominator)
  is_worth_trying = likely_base.bit_length() <= max_likely_base_bits
  repeated = if is_worth_trying { odd.gcd(likely_base) } else { Nat.from_u64(1) }
  base = small_base.mul(repeated)

  of_base = try gcd_among(base, number, denominator)
  rest = without_primes_of(base, without_high_power(odd, repeated))
  of_base.mul(number.gcd(rest))
}

// Whether a quotient is a short fraction but for its last digits, as x + (1 - x) and 0.111…1 are.
// Euclid's remainders then vanish within a few steps, so a plain gcd is quickest.
fn is_nearly_short(number: Nat, denominator: Nat) -> Bool {
  multiple = short_denominator(number, denominator) else return false
  scaled = number.mul(multiple).div_rem(denominator) else panic("a denominator is never 0")
  shortfall = denominator.checked_sub(scaled.remainder) else panic("a remainder is the smaller")
  is_short(scaled.remainder) or is_short(shortfall)
}

// Returns the denominator of a short fraction that has a quotient's first digits, if there is one.
// It takes Euclid's steps on just those digits, and looks for a sudden drop in the remainders.
fn short_denominator(number: Nat, denominator: Nat) -> Nat? {
  skipped = Size(denominator.bit_length() - lead_bits)
  var dividend = number.shr(skipped), divisor = denominator.shr(skipped)
  var earlier = Nat.from_u64(1), latest = Nat.zero()

  // Past halfway, the remainders depend on the bits that were skipped.
  while divisor.bit_length() > lead_bits / 2 {
    division = dividend.div_rem(divisor) else panic("the divisor has hundreds of bits")
    (earlier, latest) = (latest, earlier.add(latest.mul(division.quotient)))
    (dividend, divisor) = (divisor, division.remainder)
  }

  if dividend.bit_length() - divisor.bit_length() > drop_bits { latest } else { none }
}

// Returns the part of two numbers' gcd that's made of the primes of `base`, or none if one of those
// cancels many times.
fn gcd_among(base: Nat, first: Nat, second: Nat) -> Nat? {
  shared = first.gcd(base).gcd(second)
  if is_one(shared) { return shared }

  // If a prime divides `common` fewer times than it does `power`, one of the numbers has no more.
  power = shared.pow(many_times)
  common = first.gcd(power).gcd(second)
  if exact_quotient(power, common.mul(shared)) is none { none } else { common }
}

// Divides a number by a power of `base` that's nearly as long, if that goes exactly. This guess is
// several times quicker than the search in `without_factor`.
fn without_high_power(take number: Nat, base: Nat) -> Nat {
  power_bits = number.bit_length() - other_factor_bits
  if is_one(base) or power_bits <= 0 { return number }

  size = base.to_integer().to_float() else panic("a base is short enough for a float")
  exponent = (F64(power_bits) / size.log2()).floor().to_int() else panic("a base is at least 2")
  exact_quotient(number, base.pow(Size(exponent))) else number
}

fn without_primes_of(base: Nat, take number: Nat) -> Nat {
  var shared = number.gcd(base)
  while not is_one(shared) {
    number = without_factor(number, shared)
    shared = number.gcd(shared)
  }

  number
}

// Divides a positive number by a factor above 1, for as long as that goes exactly.
// allow(may-not-terminate): each call squares the factor, which soon passes the number.
fn without_factor(number: Nat, factor: Nat) -> Nat {
  once = exact_quotient(number, factor) else return number
  rest = without_factor(once, factor.mul(factor))
  exact_quotient(rest, factor) else rest
}

fn exact_quotient(number: Nat, divisor: Nat) -> Nat? {
  division = number.div_rem(divisor) else panic("a factor is never 0")
  if division.remainder.is_zero() { division.quotient } else { none }
}

fn odd_part(number: Nat) -> Nat {
  number.shr(Size(number.trailing_zeros() else panic("a denominator is never 0")))
}

fn is_short(number: Nat) -> Bool { number.bit_length() <= short_bits }

fn is_one(number: Nat) -> Bool { number.to_u64() == 1 }

fn product_of_primes_below(limit: u64) -> Nat {
  var product = Nat.from_u64(1)
  for candidate in 2..limit {
    number = Nat.from_u64(candidate)
    if is_one(product.gcd(number)) { product = product.mul(number) }
  }

  product
}
