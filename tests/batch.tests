// Batches, as a program that imports the package sees them.

import dither {
  BitSource, ByteBits, EvenGrid, FloatGrid, Fraction, Grid, ListedGrid, OutOfBits, OutOfRange,
}
import random
import ../src/testing/fractions { fractions }

const wholes = EvenGrid(Fraction(1))
const cents = EvenGrid(Fraction(1, 100))
const listed = ListedGrid(fractions([0, 10, 50]))

// Rounds a batch, and expects it to use just these bytes, though there's another to draw on.
fn rounded(grid: any Grid, values: [Fraction], bytes: [u8]) -> List<Fraction> {
  var bits = ByteBits(concat([bytes, [u8(0)]]))
  results = grid.round_batch(values, edit bits)
  expect bits.used == 8 * bytes.size
  results
}

test "low bytes send a value up, and high ones send it down" {
  expect rounded(wholes, fractions([1, 1, 1, 1], 4), [0, 63, 64, 255]) == fractions([1, 1, 0, 0])
}

test "a value that's on the grid takes its byte too" {
  expect rounded(wholes, fractions([20, 10, -5], 4), [0, 200, 191]) == fractions([5, 2, -1])
  expect rounded(wholes, fractions([21, 10, -5], 4), [0, 200, 191]) == fractions([6, 2, -1])
}

test "a batch doesn't keep its total close" {
  thirds = fractions([10, 10, 10], 3)
  expect rounded(cents, thirds, [10, 40, 70]) == fractions([334, 334, 334], 100)
  expect rounded(cents, thirds, [100, 150, 250]) == fractions([333, 333, 333], 100)
}

test "up is toward the greater float, even for a negative one" {
  weights = fractions([1025, 1025, -1025], 1024)
  expect rounded(FloatGrid.bfloat16(), weights, [31, 32, 224]) == fractions([129, 128, -129], 128)
}

test "the next batch carries on from the next byte" {
  var bits = ByteBits([63, 64, 127])
  expect listed.round_batch(fractions([20, 20]), edit bits) == fractions([50, 10])
  expect listed.round_batch(fractions([5]), edit bits) == fractions([10])
}

test "a batch may start in the middle of a byte" {
  var bits = ByteBits([159, 160, 0])
  expect wholes.round(Fraction(1, 2), edit bits) == Fraction(0)

  // After that one bit, the next two bytes are 63 and 64.
  expect wholes.round_batch(fractions([1, 1], 4), edit bits) == fractions([1, 0])
  expect bits.used == 17
}

test "a batch is refused for its first value that's out of range, and draws no bits" {
  var bits = ByteBits(List.filled(each(0, 3), u8(0)))
  expect listed.round_batch(fractions([20, 51, -1]), edit bits) fails OutOfRange.too_high(high)
    and high == Fraction(51)
  expect listed.round_batch(fractions([20, -1, 51]), edit bits) fails OutOfRange.too_low(low)
    and low == Fraction(-1)
  expect bits.used == 0
}

test "an empty batch draws no bits" {
  var no_bits = ByteBits([])
  expect listed.round_batch([], edit no_bits) == []
  expect rounded(listed, [], []) == []
}

test "a batch without a byte for each value runs out of bits" {
  var no_bits = ByteBits([]), one_byte = ByteBits([0])
  expect listed.round_batch(fractions([10]), edit no_bits) fails OutOfBits {}
  expect listed.round_batch(fractions([20, 20]), edit one_byte) fails OutOfBits {}
}

test "a byte that ties with the odds can go either way, and takes no extra byte" {
  values = [Fraction(1, 3), Fraction(7)]
  expect rounded(wholes, values, [85, 84]) == fractions([1, 7])
  expect rounded(wholes, values, [85, 86]) == fractions([0, 7])
}

test "if every byte ties, the bits run out, and the same bytes with more finish the batch" {
  values = [Fraction(1, 3), Fraction(1, 2)]
  var bits = ByteBits([85, 85])
  expect wholes.round_batch(values, edit bits) fails OutOfBits {}
  expect rounded(wholes, values, [85, 85, 0]) == fractions([1, 1])
  expect rounded(wholes, values, [85, 85, 255]) == fractions([0, 1])
}

test "updates far smaller than a 256th of a step neither vanish nor grow" {
  var rng = random.new(1)
  results = wholes.round_batch(List.filled(200_000, Fraction(1, 1000)), edit rng)

  // The limit is 4.2 standard deviations. A byte alone would send up 0, or about 781.
  expect (results.count(value => value == Fraction(1)) - 200).abs() <= 60
}

// These tie with each other often: 1/3 is 85, 85, 85… in base 256, and 1/768 is 0, 85, 85….
const tying_bytes: List<u8> = [85, 85, 85, 0, 84, 86]
const tying_values = fractions([256, -512, 1, 255, 257, 768, 384], 768)

// Returns a value and a byte for each pair, and then some more bytes, of which the last never ties.
fn tying_batch(picks: [(u8, u8)], more: [u8]) -> (List<Fraction>, List<u8>) {
  bytes = (picks.map(pick => pick.1) + more).map(pick => tying_bytes[pick % tying_bytes.size])
  (picks.map(pick => tying_values[pick.0 % tying_values.size]), bytes + [200])
}

test "each value rounds as it would alone, with the batch's bytes read from its own" (
  picks: List<(u8, u8)>,
  more: List<u8>,
) {
  (values, bytes) = tying_batch(picks, more)
  var bits = ByteBits(bytes)
  results = wholes.round_batch(values, edit bits)
  expect results.size == values.size
  var needed = values.size
  for at, value in values {
    var own = ByteBits(concat([bytes[at..values.size], bytes[..at], bytes[values.size..]]))
    expect results[at] == wholes.round(value, edit own)
    needed = max(needed, own.used.ceil_div(8))
  }

  // It only takes a further byte if some value can't be settled without it.
  expect bits.used == 8 * needed
}

test "changing a value never changes another's result, even among ties" (
  picks: List<(u8, u8)>,
  more: List<u8>,
  place: u8,
) {
  (values, bytes) = tying_batch(picks, more)
  if values.is_empty() { return }
  at = place % values.size
  var bits = ByteBits(bytes)
  before = wholes.round_batch(values, edit bits)
  for other in tying_values {
    var changed = copy values, same_bits = ByteBits(bytes)
    changed[at] = other
    after = wholes.round_batch(changed, edit same_bits)
    expect after[..at] == before[..at] and after[at + 1..] == before[at + 1..]
  }
}

test "1,000 weights take 1,000 bytes, and changing the first moves no other" {
  var rng = random.new(each(0..20))
  var weights = List.filled_by(1000, _ => Fraction(rng.between(-999_999, 999_999), 1_000_000))
  bytes = rng.bytes(1000)
  before = rounded(FloatGrid.bfloat16(), weights, bytes)
  weights[0] = Fraction(rng.below(1000), 1000)
  expect rounded(FloatGrid.bfloat16(), weights, bytes)[1..] == before[1..]
}

type Unplugged {}
type Sensor { bits_left: Int }

Sensor is BitSource {
  fn next_bit(edit self) -> Bool fails Unplugged {
    if @bits_left == 0 { fail Unplugged {} }
    @bits_left -= 1
    @bits_left % 3 == 0
  }
}

test "a user's own source gives its first bit as the highest, and its failure is passed on" {
  // Its bytes are 0b0100_1001 and 0b0010_0100, which are 73 and 36.
  var sensor = Sensor { bits_left: 17 }
  expect wholes.round_batch(fractions([73, 37], 256), edit sensor) == fractions([0, 1])
  expect wholes.round_batch(fractions([1]), edit sensor) fails Unplugged {}
}
