// These see only what a program that imports the package does.

import dither { BitSource, ByteBits, EvenGrid, FloatGrid, Fraction, Grid, ListedGrid, OutOfBits }

type SystemBits {}

SystemBits is BitSource {
  fn next_bit(edit self) -> Bool { Random.below(2) == 1 }
}

test "a user's own source of bits works on every kind of grid" {
  var bits = SystemBits {}
  (two, value, four) = (Fraction(2), Fraction(7, 3), Fraction(4))
  expect [two, four].has(EvenGrid(two).round(value, edit bits))
  expect [two, four].has(FloatGrid(2, 1, 0, 5).round(value, edit bits))
  expect [two, four].has(ListedGrid([four, two]).round(value, edit bits))
}

test "of all 256 bytes, exactly the right number round up" {
  numerator = each(0, 1, 77, 128, 255)
  var ups = 0
  for byte in 0..256 {
    var bits = ByteBits([u8(byte)])
    if EvenGrid(Fraction(1)).round(Fraction(numerator, 256), edit bits) == Fraction(1) { ups += 1 }
  }

  expect ups == numerator
}

test "bits that run out are reported, and never guessed" {
  var bits = ByteBits([0])
  expect EvenGrid(Fraction(1)).round(Fraction(1, 1000), edit bits) fails OutOfBits {}
}
