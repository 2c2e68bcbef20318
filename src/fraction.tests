type Denominator = i16 where it != 0

test "a fraction is kept in lowest terms, with its sign on top" {
  expect "{Fraction(6, -4)}" == "-3/2"
  expect "{Fraction(0, -7)}" == "0"
  expect "{Fraction(Int.min_value(), -1)}" == "9223372036854775808"
  expect Fraction(2, 4) == Fraction(-1, -2)
}

test "arithmetic agrees with the schoolbook rules" (
  a: i16,
  b: Denominator,
  c: i16,
  d: Denominator,
) {
  (left, right) = (Fraction(a, b), Fraction(c, d))
  expect left.add(right) == Fraction(Int(a) * d + Int(c) * b, Int(b) * d)
  expect left.sub(right) == Fraction(Int(a) * d - Int(c) * b, Int(b) * d)
  expect left.mul(right) == Fraction(Int(a) * c, Int(b) * d)
  if c != 0 { expect left.div(right) == Fraction(Int(a) * d, Int(b) * c) }
  expect left.compare(right) == ((Int(a) * d - Int(c) * b) * (Int(b) * d).sign()).sign()
  expect left.floor().to_int() == Int(a).floor_div(b)
  expect left.abs() == Fraction(Int(a).abs(), Int(b).abs())
}

test "numbers outgrow 64 bits without loss" {
  var total = Fraction(0)
  for n in 1..=50 { total = total.add(Fraction(1, n)) }
  expect "{total}" == "13943237577224054960759/3099044504245996706400"
  for n in 1..=50 { total = total.sub(Fraction(1, n)) }
  expect total == Fraction(0)
}

test "a common factor that outgrows 64 bits is canceled too" (a: i16, b: Denominator) {
  (value, long) = (Fraction(a, b), Fraction.power(6, 50).add(Fraction(1)))
  scaled = (value.numerator.mul(long.numerator), value.denominator.mul(long.numerator))
  expect Fraction.from_integers(scaled.0, scaled.1) == value
  expect value.mul(long).div(long) == value and value.div(long).mul(long) == value

  tiny = Fraction(1).div(long)
  expect value.add(tiny).sub(tiny) == value
}

test "a sum of long values is in lowest terms, however much of it cancels" {
  base = each(2, 10, 146_000, 10_007)
  long = Fraction.power(7, 4_000).mul(Fraction.power(base, -9_000))
  sum = Fraction.power(3, 6_000).mul(Fraction.power(base, each(-9_001, -8_999, -8_900, -1, 0)))
  expect long.add(sum.sub(long)) == sum and long.sub(long) == Fraction(0)
}

test "so is a sum that's a short fraction but for its last digits" {
  value = Fraction(1, 3).add(Fraction.power(10, -6_000))
  sum = value.add(value)
  expect sum.numerator == power_of_ten(6_000).add_int(3)
  expect sum.denominator == power_of_ten(5_999).mul_int(15)
}
