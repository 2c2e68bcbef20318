// Where the randomness comes from.

part proofs/bits

import random
import ./ratio { Ratio, Whole }

// A supply of random bits. Rounding is unbiased if each is an independent toss of a fair coin.
pub trait BitSource {
  type Failure

  // Whether the bits to come are the binary digits of this number, as far as they go. Claims use it
  // to say what each string of bits leads to. A source that can't tell leaves it out.
  spec spells(self, _number: Ratio) -> Bool { false }

  next_bit(edit self) -> Bool fails Self.Failure
    claim every number: Ratio {
      if (old self).spells(number) {
        if succeeds {
          result == first_digit(number) and @spells(later_digits(number))
        } else {
          @spells(number)
        }
      }
    }
}

// Whether a number is from 0 to 1, and has the bits to come as its digits. Fair bits are as likely
// to spell any such number as any other.
pub spec fn is_spelled_by<B: BitSource>(number: Ratio, bits: B) -> Bool {
  number.is_in_unit() and bits.spells(number)
}

// The first binary digit after the point, of a number from 0 to 1.
pub spec fn first_digit(number: Ratio) -> Bool { 2 * number.top >= number.bottom }

// The number that its other digits make, once they've moved up a place.
pub spec fn later_digits(number: Ratio) -> Ratio {
  Ratio {
    top: 2 * number.top - if first_digit(number) { number.bottom } else { 0 },
    bottom: number.bottom,
  }
}

pub random.Rng is BitSource {
  spec fn spells(self, number: Ratio) -> Bool {
    every count: Whole { generates_digits(self, number, count.value) }
  }

  fn next_bit(edit self) -> Bool {
    // Exactly half of the generator's numbers give a 1, and each number is used once.
    claim result == (drawn_from(old self).0 >= 1 << 63)
    claim identical(self, drawn_from(old self).1)

    proof generates_digits_in_turn(self)
    @next() >> 63 == 1
  }
}

// Whether a generator's next `count` bits are a number's first binary digits.
spec fn generates_digits(rng: random.Rng, number: Ratio, count: Int) -> Bool {
  decreases count

  if count <= 0 { return true }
  (drawn, after) = drawn_from(rng)
  first_digit(number) == (drawn >= 1 << 63)
    and generates_digits(after, later_digits(number), count - 1)
}

// Returns a generator's next number, and its state after that. A claim can't call `next` itself.
fn drawn_from(rng: random.Rng) -> (u64, random.Rng) {
  var after = copy rng
  number = after.next()
  (number, after)
}

// The bits of some bytes, starting with the first byte's highest. They make a rounding that anyone
// who has the bytes can repeat.
pub type ByteBits { bytes: List<u8>, pub readonly used: Size }

// A ByteBits ran out before the result was settled. Try again with the same bytes followed by more.
// Starting over with new ones would favor the results that take the fewest bits.
pub data OutOfBits {}

OutOfBits is Shown {
  fn text(self) -> Text {
    "the random bits ran out, and starting over with new ones would bias the result"
  }
}

pub fn ByteBits.new(bytes: [u8]) -> ByteBits {
  claim every number: Ratio { result.spells(number) == has_digits(number, bytes, 0) }
  claim result.bytes == bytes and result.used == 0

  ByteBits { bytes, used: 0 }
}

// Whether a number's binary digits begin with the bits of these bytes, after the first `skipped`.
pub spec fn has_digits(number: Ratio, bytes: [u8], skipped: Int) -> Bool {
  require skipped >= 0
  decreases 8 * bytes.size - skipped

  if skipped >= 8 * bytes.size { return true }
  first_digit(number) == (bytes[skipped / 8] & (128 >> (skipped % 8)) != 0)
    and has_digits(later_digits(number), bytes, skipped + 1)
}

pub ByteBits is BitSource {
  spec fn spells(self, number: Ratio) -> Bool { has_digits(number, @bytes, @used) }

  fn next_bit(edit self) -> Bool fails OutOfBits {
    // It only runs out once it has given every bit.
    claim fails == (old @used >= 8 * @bytes.size)
    claim @bytes == old @bytes and @used == old @used + if succeeds { 1 } else { 0 }

    byte = @bytes.get(@used / 8) else fail OutOfBits {}
    bit = (byte >> (7 - @used % 8)) & 1
    @used += 1
    bit == 1
  }
}
