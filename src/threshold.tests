import ./bits { ByteBits, OutOfBits }

test "the threshold is the number that its bits spell" (digits: u16, limits: List<u16>) {
  var threshold = Threshold(), bits = ByteBits(digits.be_bytes())
  for limit in limits {
    expect threshold.is_below(Fraction(limit, 1 << 16), edit bits) == (digits < limit)
  }
}

test "a certain answer takes no bits" {
  var threshold = Threshold(), bits = ByteBits([])
  expect not threshold.is_below(Fraction(each(-1, 0)), edit bits)
  expect threshold.is_below(Fraction(each(1, 2)), edit bits)
}

test "a third is told from a number that shares its first 800 digits" {
  third = List.filled(100, u8(0b0101_0101))
  var threshold = Threshold(), bits = ByteBits(third)
  expect threshold.is_below(Fraction(1, 3), edit bits) fails OutOfBits {}

  // The digits that were drawn still count.
  next = each(u8(0b0000_0000), 0b1000_0000)
  bits = ByteBits([next])
  expect threshold.is_below(Fraction(1, 3), edit bits) == (next == 0)
  expect threshold.digits.magnitude.bit_length() >= 800
}
