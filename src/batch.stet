// A byte for each value of a batch, which is the first digit of its own random number from 0 to 1.
//
// One byte can't give odds of exactly 1/3, since 85 is neither below them nor above. So a number's
// digits, in base 256, go on through the batch's later bytes, then its earlier ones, and only then
// into further bytes from the source. With bytes a, b and c, and x, y… to come, the numbers are:
//
//     0.abcxy…    0.bcaxy…    0.cabxy…
//
// No number has a byte twice, so each is as fair as the source. None depends on the values, so
// neither does another value's result. Drawing a fresh byte for each tie would lose that, and would
// shift the bits of the next call.

import ./bits { BitSource }
import ./fraction { Fraction }

// The first `count` bytes are the values' own. Any others were drawn to break ties.
pub type BatchBytes { count: Size, bytes: List<u8> }

pub fn BatchBytes.draw<B: BitSource>(count: Size, edit bits: B) -> BatchBytes fails B.Failure {
  var bytes = List<u8>()
  for _ in 0..count { bytes.push(next_byte(edit bits)) }
  BatchBytes { count, bytes }
}

// Returns true if the number of the value at `at` is below `limit`, which has a chance of exactly
// `limit`. It only draws from `bits` if every byte so far is a tie.
pub fn BatchBytes.is_below<B: BitSource>(edit self, at: Size, limit: Fraction, edit bits: B) -> Bool
    fails B.Failure {
  require at < @count

  // The digits from `place` on are compared with `rest / limit.denominator`.
  var rest = copy limit.numerator, place = 0
  loop {
    if place == @bytes.size { @bytes.push(next_byte(edit bits)) }
    digit = @bytes[position(at, place, @count)]
    rest = rest.mul_int(256).sub(limit.denominator.mul_int(digit))
    if rest.sign() <= 0 { return false }
    if rest.compare(limit.denominator) >= 0 { return true }
    place += 1
  }
}

// Returns which of the source's bytes is the digit at `place`, in the number of the value at `at`.
fn position(at: Size, place: Int, count: Size) -> Int {
  if place < count { (at + place) % count } else { place }
}

fn next_byte<B: BitSource>(edit bits: B) -> u8 fails B.Failure {
  var byte: u8 = 0
  for _ in 0..8 {
    byte = 2 * byte + if bits.next_bit() { 1 } else { 0 }
  }

  byte
}
