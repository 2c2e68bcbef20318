test "whole numbers, quotients and decimals are read exactly" {
  expect Fraction.parse(each("7", "+7", "7.", "14/2")) == Fraction(7)
  expect Fraction.parse(each("0.5", ".5", "0.500")) == Fraction(1, 2)
  expect Fraction.parse("-2/6") == Fraction(-1, 3)
  expect Fraction.parse("-0.125") == Fraction(-1, 8)
  expect Fraction.parse("-0") == Fraction(0)
}

test "text that isn't a number is refused" {
  text = each(
    "",
    "-",
    ".",
    "1/0",
    "1/",
    "/2",
    "1/-2",
    "1.5/2",
    "1.2.3",
    "--1",
    "-+1",
    "++1",
    " 1",
    "1e3",
    "1.-5",
    "½",
  )
  expect Fraction.parse(text) is none
}

test "a fraction reads back from its text" (numerator: Int, denominator: Denominator) {
  value = Fraction(numerator, denominator)
  expect Fraction.parse("{value}") == value
}

test "a very long fraction reads back too" {
  value = Fraction.power(7, -7000)
  expect Fraction.parse("{value}") == value
}

test "decimals are written exactly, or not at all" {
  expect Fraction(-1, 20).to_decimal(2) == "-0.05"
  expect Fraction(25, 2).to_decimal(3) == "12.500"
  expect Fraction(0).to_decimal(1) == "0.0"
  expect Fraction(-12).to_decimal(0) == "-12"
  expect Fraction(1, 8).to_decimal(2) is none
  expect Fraction(1, 3).to_decimal(40) is none
}

test "a float becomes its exact value" {
  expect Fraction.from_float(0.1) == Fraction(3_602_879_701_896_397, 1 << 55)
  expect Fraction.from_float(-6.0) == Fraction(-6)
  expect Fraction.from_float(-0.0) == Fraction(0)
  expect Fraction.from_float(F64.from_bits(1)) == Fraction.power(2, -1074)
  expect Fraction.from_float(F64.infinity()) is none
  expect Fraction.from_float(0.0 / 0.0) is none
  expect Fraction.power(2, 1024).to_float() is none
}

test "every finite float comes back unchanged" (bits: u64) {
  number = F64.from_bits(bits)
  if number.is_finite() { expect Fraction.from_float(number)?.to_float() == number }
}
