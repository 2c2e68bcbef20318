import ./testing/odds { expect_rounds_among }
import ./bits { ByteBits }

// Writes out every value of a small format, from its digits and exponents.
fn all_points(grid: FloatGrid) -> List<Fraction> {
  radix = Int(grid.radix)
  count = radix.pow(grid.digits)
  var points = Set<Fraction>()
  for exponent in Int(grid.min_exponent)..=grid.max_exponent {
    scale = Fraction(radix.pow(max(exponent, 0)), radix.pow(max(-exponent, 0)))
    for significand in 1 - count..count {
      points.add(Fraction(significand, count / radix).mul(scale))
    }
  }

  points.keys()
}

test "a small format rounds as a list of its values does, at and around each of them" {
  (radix, digits, min_exponent, max_exponent) = each<(i32, i32, i32, i32)>(
    (2, 3, -2, 2),
    (2, 1, -3, -1),
    (3, 2, 1, 2),
    (10, 1, -1, 1),
    (5, 1, 0, 0),
  )
  grid = FloatGrid(radix, digits, min_exponent, max_exponent)
  points = all_points(grid)
  for point in points {
    for nudge in [-1, 0, 1] {
      expect_rounds_among(grid, points, point.add(Fraction(nudge, 301)))
    }
  }
}

test "it does for any other value too" (numerator: i16, denominator: u8) {
  grid = FloatGrid(radix: 3, digits: 2, min_exponent: -2, max_exponent: 4)
  expect_rounds_among(grid, all_points(grid), Fraction(numerator, Int(denominator) + 1))
}

fn exact(number: F64) -> Fraction { Fraction.from_float(number) else panic("it's finite") }

// Expects nothing on the grid between two floats, whatever their sign.
fn expect_adjacent(grid: FloatGrid, low: F64, high: F64) {
  for (below, above) in [(exact(low), exact(high)), (exact(-high), exact(-low))] {
    expect grid.neighbors(below).above == below and grid.neighbors(above).below == above
    neighbors = grid.neighbors(below.add(above.sub(below).div(Fraction(3))))
    expect neighbors.below == below and neighbors.above == above
    expect neighbors.chance_up == Fraction(1, 3)
  }
}

test "binary64 has the processor's own F64s" (bits: u64) {
  (low, high) = (F64.from_bits(bits >> 1), F64.from_bits((bits >> 1) + 1))
  if low.is_finite() and high.is_finite() { expect_adjacent(FloatGrid.binary64(), low, high) }
}

test "binary32 and bfloat16 have its F32s, wherever the exponent changes" {
  for (grid, last_place) in [(FloatGrid.binary32(), 1), (FloatGrid.bfloat16(), 1 << 16)] {
    for exponent in 0..255 {
      for bits in [exponent << 23, ((exponent + 1) << 23) - last_place] {
        (low, high) = (F64(F32.from_bits(u32(bits))), F64(F32.from_bits(u32(bits + last_place))))
        if high.is_finite() {
          expect_adjacent(grid, low, high)
        } else {
          expect grid.largest() == exact(low)
        }
      }
    }
  }
}

test "the standard formats end where they should" {
  expect FloatGrid.binary16().largest() == Fraction(65504)
  expect FloatGrid.binary16().neighbors(Fraction(65505)) fails :too_high(_)
  expect FloatGrid.binary64().largest() == exact(F64.max_value())
  expect_adjacent(FloatGrid.binary16(), 0.0, (1.0).ldexp(-24))
  expect_adjacent(FloatGrid.binary16(), 2048.0, 2050.0)
  expect_adjacent(FloatGrid.binary64(), 0.0, F64.from_bits(1))
}

test "the widest range of exponents costs nothing" {
  three_figures = FloatGrid(10, 3, i32.min_value(), i32.max_value())
  expect three_figures.neighbors(Fraction(0)).above == Fraction(0)
  scale = Fraction.power(10, each(-3000, 0, 3000))
  neighbors = three_figures.neighbors(Fraction(9996, 1000).mul(scale))
  expect neighbors.below == Fraction(999, 100).mul(scale)
  expect neighbors.above == Fraction(10).mul(scale)
}

test "a format that makes no sense is refused" {
  expect FloatGrid(1, 3, 0, 0) fails :radix_below_two
  expect FloatGrid(2, 0, 0, 0) fails :no_values
  expect FloatGrid(2, 3, 1, 0) fails :no_values
}

test "a tiny update to a float keeps its odds" {
  (grid, digits) = each((FloatGrid.bfloat16(), 8), (FloatGrid.binary64(), 53))
  points = [1.0 - (1.0).ldexp(-digits), 1.0, 1.0 + (1.0).ldexp(1 - digits)].map(exact)
  update = each(exact(1e-30), exact(-1e-30), Fraction.power(10, -60))
  expect_rounds_among(grid, points, Fraction(1).add(update))
}

test "a value far below the smallest float keeps its odds" {
  points = [-1, 0, 1].map(sign => Fraction(sign).mul(Fraction.power(2, -24)))
  expect_rounds_among(FloatGrid.binary16(), points, exact(each(1e-100, -1e-100)))
}

test "a format whose every step would be too long to write is refused, with the limit" {
  expect FloatGrid(10, 1_000_001, -5, 5) fails digits
    and "{digits}" == "a float grid can't have more than 1,000,000 digits"
  expect FloatGrid(10, 3, 1_000_001, 1_000_001) fails high
    and "{high}" == "a float grid's lowest exponent can't be above 1,000,000"
  expect FloatGrid(10, 3, -1_000_001, -1_000_001) fails low
    and "{low}" == "a float grid's highest exponent can't be below -1,000,000"
}

test "a format at a limit still rounds, and so does a far wider range" {
  set_time_limit(120s)
  var bits = ByteBits([255])
  one = Fraction(1)
  expect FloatGrid(10, 1_000_000, -5, 5).round(one, edit bits) == one
  expect FloatGrid(10, 3, 1_000_000, 1_000_000).round(one, edit bits) == Fraction(0)
  expect FloatGrid(10, 3, -1_000_000, -1_000_000).round(one, edit bits) fails OutOfRange.too_high(_)

  bits = ByteBits([255])
  wide = FloatGrid(10, 3, -2_000_000_000, 2_000_000_000)
  expect wide.round(Fraction(1, 3), edit bits) == Fraction(333, 1000)
}

test "a format that makes no sense is refused for that, even if it's past a limit too" {
  expect FloatGrid(1, 2_000_000_000, -5, 5) fails :radix_below_two
  expect FloatGrid(10, 3, 2_000_000, 0) fails :no_values
  expect FloatGrid(10, 0, -2_000_000, -2_000_000) fails :no_values
}
