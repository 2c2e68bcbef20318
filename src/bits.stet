// Where the randomness comes from.

import random

// A supply of random bits. Rounding is unbiased if each is an independent toss of a fair coin.
pub trait BitSource {
  type Failure
  next_bit(edit self) -> Bool fails Self.Failure
}

pub random.Rng is BitSource {
  fn next_bit(edit self) -> Bool {
    // Exactly half of the generator's numbers give a 1, and each number is used once.
    claim result == (drawn_from(old self).0 >= 1 << 63)
    claim identical(self, drawn_from(old self).1)

    @next() >> 63 == 1
  }
}

// Returns a generator's next number, and its state after that. A claim can't call `next` itself.
fn drawn_from(rng: random.Rng) -> (u64, random.Rng) {
  var after = copy rng
  number = after.next()
  (number, after)
}

// The bits of some bytes, starting with the first byte's highest. They make a rounding that anyone
// who has the bytes can repeat.
pub type ByteBits { bytes: List<u8>, pub readonly used: Size }

// A ByteBits ran out before the result was settled. Try again with the same bytes followed by more.
// Starting over with new ones would favor the results that take the fewest bits.
pub data OutOfBits {}

OutOfBits is Shown {
  fn text(self) -> Text { "the random bits ran out" }
}

pub fn ByteBits.new(bytes: [u8]) -> ByteBits { ByteBits { bytes, used: 0 } }

pub ByteBits is BitSource {
  fn next_bit(edit self) -> Bool fails OutOfBits {
    byte = @bytes.get(@used / 8) else fail OutOfBits {}
    bit = (byte >> (7 - @used % 8)) & 1
    @used += 1
    bit == 1
  }
}
