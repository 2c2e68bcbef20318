import ./bits { ByteBits, OutOfBits }
import ./testing/odds { long_odds }

// Returns whether each value's number is below the limit, and how many bytes that took in all.
fn compare_all(count: Size, limit: Fraction, bytes: [u8]) -> (List<Bool>, Int) {
  var bits = ByteBits(bytes)
  var batch = BatchBytes.draw(count, edit bits)
  answers = List.filled_by(count, at => batch.is_below(at, limit, edit bits))
  expect bits.used % 8 == 0
  (answers, bits.used / 8)
}

test "a byte alone settles odds that are a whole number of 256ths" {
  ups = each(0, 1, 64, 129, 255)
  for byte in 0..256 {
    expect compare_all(1, Fraction(ups, 256), [u8(byte)]) == ([byte < ups], 1)
  }
}

test "a tie is broken by the later bytes, and then by the earlier ones" {
  third = Fraction(1, 3)
  expect compare_all(3, third, [85, 84, 86]) == ([true, true, false], 3)
  expect compare_all(3, third, [84, 85, 86]) == ([true, false, false], 3)
  expect compare_all(3, third, [84, 86, 85]) == ([true, false, true], 3)
  expect compare_all(3, third, [85, 86, 85]) == ([false, false, false], 3)
}

test "more bytes are only drawn if all of the batch's tie, and then only once" {
  third = Fraction(1, 3)
  expect compare_all(2, third, [85, 85]) fails OutOfBits {}
  expect compare_all(2, third, [85, 85, 84, 255]) == ([true, true], 3)
  expect compare_all(2, third, [85, 85, 85, 86, 0]) == ([false, false], 4)
}

test "of all pairs of bytes, each value gets its exact share, and just one pair is a tie" {
  (top, bottom) = each((1, 3), (1, 1000))
  (at, limit) = (each(0..2), Fraction(top, bottom))
  var ups = 0, ties = 0
  for pair in 0..65_536 {
    var bits = ByteBits(u16(pair).be_bytes())
    var batch = BatchBytes.draw(2, edit bits)
    is_up = batch.is_below(at, limit, edit bits) catch OutOfBits {} {
      ties += 1
      continue
    }

    if is_up { ups += 1 }
  }

  expect ups == 65_536 * top / bottom and ties == 1
}

test "long odds are told from the numbers just below and above them" {
  (nudge, count) = (each(-1, 1), each(1, 3, 40))
  for limit in long_odds() {
    // These are the limit's first 40 digits, after taking away one in the last place or adding it.
    number = limit.mul(Fraction.power(256, 40)).floor().add_int(nudge)
    digits = number.add(Fraction.power(256, 40).numerator).signed_bytes()[1..]
    var bits = ByteBits(digits)
    var batch = BatchBytes.draw(count, edit bits)
    expect batch.is_below(0, limit, edit bits) == (nudge < 0)
  }
}
