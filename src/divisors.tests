import random

// 101 and 10,007 are too large to be tried unless they're in the likely base.
const primes: List<u64> = [2, 3, 5, 73, 97, 101, 10_007]

// Returns a product of the primes, each to a power that's drawn from a list.
fn product_of_powers(exponents: [Size], edit rng: random.Rng) -> Nat {
  var product = Nat.from_u64(1)
  for prime in primes {
    product = product.mul(Nat.from_u64(prime).pow(exponents[rng.below(exponents.size)]))
  }

  product
}

fn random_number(byte_count: Size, edit rng: random.Rng) -> Nat {
  Nat.from_bytes([u8(1)] + rng.bytes(byte_count))
}

test "it agrees with a plain gcd, whatever cancels and whether or not the base is right" (
  seed: Int,
) {
  var rng = random.new(seed)
  base = product_of_powers([0, 0, 1, 3], edit rng)
  power = base.pow(Size(2 * short_bits / base.bit_length()))
  other_factor = random_number([Size(0), 0, 8, 40, short_bits / 8][rng.below(5)], edit rng)
  denominator = power.mul(product_of_powers([0, 0, 1, 2], edit rng)).mul(other_factor)

  few: List<Size> = [0, 0, 1, 2]
  many: List<Size> = [0, 0, 0, 1, many_times - 1, many_times, many_times + 1]
  for exponents in [few, many] {
    own = random_number(short_bits / 8, edit rng).mul(product_of_powers(exponents, edit rng))
    for number in [own, own.mul(other_factor), own.mul(power)] {
      expected = number.gcd(denominator)
      for likely_base in [base, Nat.from_u64(1), product_of_powers(few, edit rng), power] {
        expect gcd(number, denominator, likely_base) == expected
      }
    }
  }
}

test "a prime is canceled however many times it's shared" {
  prime = Nat.from_u64(each(primes))
  own = Nat.from_u64(7).pow(short_bits)
  for times in 0..2 * many_times + 2 {
    shared = prime.pow(times)
    expect gcd(own.mul(shared), prime.pow(short_bits + 1), prime) == shared
  }
}

test "a denominator may have every small prime" {
  shared = Nat.from_u64(2 * 2 * 97)
  number = Nat.from_u64(101).pow(3_000).mul(shared)
  expect gcd(number, small_primes.pow(200), small_primes) == shared
}

test "all of a denominator divides 0" {
  denominator = Nat.from_u64(10).pow(short_bits)
  expect gcd(Nat.zero(), denominator, Nat.from_u64(10)) == denominator
}
