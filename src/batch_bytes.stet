// A byte for each value of a batch, which is the first digit of its own random number from 0 to 1.
//
// One byte can't give odds of exactly 1/3, since 85 is neither below them nor above. So a number's
// digits, in base 256, go on through the batch's later bytes, then its earlier ones, and only then
// into further bytes from the source. With bytes a, b and c, and x, y… to come, the numbers are:
//
//     0.abcxy…    0.bcaxy…    0.cabxy…
//
// No number has a byte twice, so each is as fair as the source. None depends on the values, so
// neither does another value's result. Drawing a fresh byte for each tie would lose that, and would
// shift the bits of the next call.

part proofs/batch_bytes

import ./bits { BitSource, is_spelled_by }
import ./fraction { Fraction }
import ./ratio { Ratio, Whole, whole }

// The first `count` bytes are the values' own. Any others were drawn to break ties.
pub type BatchBytes { pub readonly count: Size, bytes: List<u8> }
  claim @count <= @bytes.size

// Whether the bytes so far, followed by the bits to come, are this number's digits.
pub spec fn BatchBytes.spells<B: BitSource>(self, bits: B, number: Ratio) -> Bool {
  are_first_bytes(@bytes, bits, number)
}

pub fn BatchBytes.draw<B: BitSource>(count: Size, edit bits: B) -> BatchBytes fails B.Failure {
  claim if succeeds {
    result.count == count and every number: Ratio {
      if is_spelled_by(number, old bits) { result.spells(bits, number) }
    }
  }

  var bytes = List<u8>()
  for drawn in 0..count {
    invariant bytes.size == drawn and every number: Ratio {
      if is_spelled_by(number, old bits) { are_first_bytes(bytes, bits, number) }
    }

    bytes.push(next_byte(edit bits))
  }

  BatchBytes { count, bytes }
}

// Returns true if the number of the value at `at` is below `limit`, which has a chance of exactly
// `limit`. It only draws from `bits` if every byte so far is a tie.
pub fn BatchBytes.is_below<B: BitSource>(edit self, at: Size, limit: Fraction, edit bits: B) -> Bool
    fails B.Failure {
  require at < @count
  claim @count == old @count
  claim if succeeds {
    every number: Ratio {
      if (old self).spells(old bits, number) {
        @spells(bits, number) and result == own_number(number, at, @count).is_below(limit.exact())
      }
    }
  }

  // The digits from `place` on are compared with `rest / limit.denominator`.
  var rest = copy limit.numerator, place = 0
  loop {
    invariant @count == old @count and 0 <= place <= @bytes.size and @count <= @bytes.size
    invariant every number: Ratio {
      if (old self).spells(old bits, number) {
        @spells(bits, number)
          and own_number(number, at, @count).is_below(limit.exact())
            == own_digits_from(place, number, at, @count)
              .is_below(Ratio { top: rest.value(), bottom: limit.denominator.value() })
      }
    }

    digit = @digit(at, place, edit bits)
    spec before = Ratio { top: rest.value(), bottom: limit.denominator.value() }
    rest = rest.mul_int(256).sub(limit.denominator.mul_int(digit))
    spec after = Ratio { top: rest.value(), bottom: limit.denominator.value() }
    proof digit_is_compared(place, at, @count, digit, before, after)
    prove every number: Ratio {
      if (old self).spells(old bits, number) {
        is_below = own_number(number, at, @count).is_below(limit.exact())
        (if after.top <= 0 { not is_below }) and if after.top >= after.bottom { is_below }
      }
    }

    if rest.sign() <= 0 { return false }
    if rest.compare(limit.denominator) >= 0 { return true }
    place += 1
  }
}

// Returns the digit at `place` in the number of the value at `at`, and draws it if nobody has yet.
fn BatchBytes.digit<B: BitSource>(edit self, at: Size, place: Int, edit bits: B) -> u8
    fails B.Failure {
  proved require at < @count, 0 <= place <= @bytes.size
  claim @count == old @count
  claim if succeeds {
    place < @bytes.size and every number: Ratio {
      if (old self).spells(old bits, number) {
        @spells(bits, number) and result == byte_at(number, source_place(place, at, @count))
      }
    }
  }

  if place == @bytes.size { @bytes.push(next_byte(edit bits)) }
  if place < @count { @bytes[(at + place) % @count] } else { @bytes[place] }
}

fn next_byte<B: BitSource>(edit bits: B) -> u8 fails B.Failure {
  claim if succeeds {
    every number: Ratio {
      if is_spelled_by(number, old bits) {
        result == first_byte(number) and is_spelled_by(later_bytes(number), bits)
      }
    }
  }

  var byte: u8 = 0
  for drawn in 0..8 {
    invariant byte < 1 << drawn and every number: Ratio {
      if is_spelled_by(number, old bits) { is_spelled_by(shifted(number, 1 << drawn, byte), bits) }
    }

    byte = 2 * byte + if bits.next_bit() { 1 } else { 0 }
  }

  byte
}

// The claims above are written in terms of these definitions, which are never compiled.

// The number of the value at `at`, in a batch of `count` whose source spells `number`.
pub spec fn own_number(number: Ratio, at: Int, count: Int) -> Ratio {
  own_digits_from(0, number, at, count)
}

// The number that its digits make, from `place` on.
spec fn own_digits_from(place: Int, number: Ratio, at: Int, count: Int) -> Ratio {
  claim if number.is_in_unit() { result.is_in_unit() }
  decreases count - place

  if place >= count { return after_bytes(number, place) }
  digit = byte_at(number, source_place(place, at, count))
  later = own_digits_from(place + 1, number, at, count)
  Ratio { top: digit * later.bottom + later.top, bottom: 256 * later.bottom }
}

// Where that digit comes from: the value's own byte and the later ones, then the earlier ones, and
// then those after the batch.
spec fn source_place(place: Int, at: Int, count: Int) -> Int {
  if place < count - at { at + place } else if place < count { at + place - count } else { place }
}

spec fn are_first_bytes<B: BitSource>(bytes: [u8], bits: B, number: Ratio) -> Bool {
  number.is_in_unit()
    and (every at, byte in bytes { byte == byte_at(number, at) })
    and is_spelled_by(after_bytes(number, bytes.size), bits)
}

// A number's digit in base 256, counting from 0 after the point.
pub spec fn byte_at(number: Ratio, place: Int) -> Int { first_byte(after_bytes(number, place)) }

spec fn after_bytes(number: Ratio, count: Int) -> Ratio {
  claim if number.is_in_unit() { result.is_in_unit() }
  decreases count

  if count <= 0 { number } else { later_bytes(after_bytes(number, count - 1)) }
}

spec fn first_byte(number: Ratio) -> Int { (256 * number.top).floor_div(number.bottom) }

spec fn later_bytes(number: Ratio) -> Ratio { shifted(number, 256, first_byte(number)) }

// What's left of a number once it's been scaled up, and `digits` taken away.
spec fn shifted(number: Ratio, scale: Int, digits: Int) -> Ratio {
  Ratio { top: scale * number.top - digits * number.bottom, bottom: number.bottom }
}
