// Fractions to and from text and floats.

part of fraction

pub Fraction is Shown {
  fn text(self) -> Text {
    if @denominator.to_int() == 1 { "{@numerator}" } else { "{@numerator}/{@denominator}" }
  }
}

// Reads a whole number, a quotient or a decimal, such as "7", "-1/3" or "0.125". Returns none for
// anything else. The time grows with the square of the text's size, so limit untrusted text.
pub fn Fraction.parse(text: Str) -> Fraction? {
  if text.strip_prefix("-") is some(rest) { return (try parse_unsigned(rest)).neg() }
  parse_unsigned(text.trim_prefix("+"))
}

fn parse_unsigned(text: Str) -> Fraction? {
  if text.cut('/') is (top, some(bottom)) {
    denominator = try parse_digits(bottom)
    if denominator.is_zero() { return none }
    return Fraction.from_integers(try parse_digits(top), denominator)
  }

  (units, rest) = text.cut('.')
  decimals = rest else ""
  Fraction.from_integers(try parse_digits(units + decimals), power_of_ten(decimals.size))
}

fn parse_digits(text: Str) -> Integer? {
  (try Nat.parse_decimal(text, system.no_limit)).to_integer()
}

fn power_of_ten(exponent: Size) -> Integer { Integer.from_int(10).pow(exponent) }

// Writes the fraction with this many decimal places, or returns none if it needs more. It never
// rounds, since that would bring back the bias that this package removes.
pub fn Fraction.to_decimal(self, places: Size) -> Text? {
  scaled = @mul(Fraction.from_integer(power_of_ten(places)))
  if scaled.denominator.to_int() != 1 { return none }

  sign = if @is_negative() { "-" } else { "" }
  digits = scaled.numerator.magnitude.decimal().pad_start(places + 1, '0')
  point = digits.size - places
  if places == 0 { "{sign}{digits}" } else { "{sign}{digits[..point]}.{digits[point..]}" }
}

// Returns a float's exact value, or none for an infinity or a NaN. The float 0.1 isn't a tenth.
pub fn Fraction.from_float(number: F64) -> Fraction? {
  float_digits = 53
  (mantissa, exponent) = number.frexp()
  significand = try Integer.from_float(mantissa.ldexp(float_digits))
  Fraction.from_integer(significand).mul(Fraction.power(2, exponent - float_digits))
}

// Returns the nearest float, or none if that would be infinite. To get one without bias, round to
// `FloatGrid.binary64()` first, and then this is exact.
pub fn Fraction.to_float(self) -> F64? { @numerator.divide_to_float(@denominator) }
