// These see only what a program that imports the package does.

import dither {
  BitSource, ByteBits, EvenGrid, FloatGrid, Fraction, Grid, ListedGrid, Nested, OutOfBits, Sequence,
  Table, UnevenRow,
}

type SystemBits {}

SystemBits is BitSource {
  fn next_bit(edit self) -> Bool { Random.below(2) == 1 }
}

test "a user's own source of bits works on every kind of grid" {
  var bits = SystemBits {}
  (two, value, four) = (Fraction(2), Fraction(7, 3), Fraction(4))
  expect [two, four].has(EvenGrid(two).round(value, edit bits))
  expect [two, four].has(FloatGrid(2, 1, 0, 5).round(value, edit bits))
  expect [two, four].has(ListedGrid([four, two]).round(value, edit bits))
}

type BorrowedBits { rest: [Bool] }

BorrowedBits is BitSource {
  fn next_bit(edit self) -> Bool {
    bit = @rest[0]
    @rest = @rest[1..]
    bit
  }
}

test "a tree can be rounded by a source that borrows its bits" {
  tosses: List<Bool> = [true, false]
  var bits = BorrowedBits { rest: tosses }
  halves = Nested.group_of(List.filled(2, Fraction(1, 2)))
  expect halves.round(EvenGrid(Fraction(1)), edit bits)
    == Nested.group_of([Fraction(0), Fraction(1)])
}

test "of all 256 bytes, exactly the right number round up" {
  numerator = each(0, 1, 77, 128, 255)
  var ups = 0
  for byte in 0..256 {
    var bits = ByteBits([u8(byte)])
    if EvenGrid(Fraction(1)).round(Fraction(numerator, 256), edit bits) == Fraction(1) { ups += 1 }
  }

  expect ups == numerator
}

const warning = "the random bits ran out, and starting over with new ones would bias the result"

test "bits that run out are reported, and never guessed" {
  var bits = ByteBits([0])
  expect EvenGrid(Fraction(1)).round(Fraction(1, 1000), edit bits) fails OutOfBits(problem)
    and "{problem}" == warning
}

test "the same byte followed by another can still send a tiny update up" {
  (next, expected) = each((u8(64), 1), (u8(66), 0))
  var bits = ByteBits([0, next])
  expect EvenGrid(Fraction(1)).round(Fraction(1, 1000), edit bits) == Fraction(expected)
}

type Call = alone | in_batch | in_sequence | in_list | in_group | in_table

fn round_by(call: Call, value: Fraction, bytes: [u8]) -> Fraction {
  grid = EvenGrid(Fraction(1))
  var bits = ByteBits(bytes), sequence = Sequence(grid)
  match call {
    :alone => grid.round(value, edit bits)
    :in_batch => grid.round_batch([value], edit bits)[0]
    :in_sequence => sequence.round(value, edit bits)
    :in_list => Sequence.round_all(grid, [value], edit bits)[0]
    :in_group => Nested.group_of([value]).round(grid, edit bits).total()
    :in_table => Table([[value]]).round(grid, edit bits).total()
  }
}

test "any call that runs out gives the warning, and the same byte with more can go either way" {
  (call, value) = (each(Call.all), Fraction(each(1, 333, 999), 1000))
  var unsettled = 0
  for byte in 0..256 {
    _ = round_by(call, value, [u8(byte)]) catch OutOfBits(problem) {
      expect "{problem}" == warning
      expect round_by(call, value, [u8(byte), 0]) != round_by(call, value, [u8(byte), 255])
      unsettled += 1
    }
  }

  expect unsettled == 1
}

test "values that are rounded one at a time never share a bit" (byte: u8) {
  var bits = ByteBits([byte])
  for place in reverse 0..8 {
    is_up = EvenGrid(Fraction(1)).round(Fraction(1, 2), edit bits) == Fraction(1)
    expect is_up == ((byte >> place) & 1 == 0)
  }
}

test "a list or a tree that runs out of bits says so, and the same bytes with more finish it" {
  grid = EvenGrid(Fraction(1))
  values = [Fraction(1, 2), Fraction(5, 6)]
  tree = Nested.group_of(values)

  // These are the first digits of a third, where the second value turns.
  var list_bits = ByteBits([0b0101_0101]), tree_bits = ByteBits([0b0101_0101])
  expect Sequence.round_all(grid, values, edit list_bits) fails OutOfBits {}
  expect tree.round(grid, edit tree_bits) fails OutOfBits {}

  (more, second) = each((u8(0), 1), (u8(255), 0))
  (list_bits, tree_bits) = (ByteBits([0b0101_0101, more]), ByteBits([0b0101_0101, more]))
  expected = [Fraction(1), Fraction(second)]
  expect Sequence.round_all(grid, values, edit list_bits) == expected
  expect tree.round(grid, edit tree_bits) == Nested.group_of(expected)
}

test "a refusal says which end the value is beyond" {
  grid = ListedGrid([Fraction(0), Fraction(1)])
  expect grid.neighbors(Fraction(-1, 2)) fails low
    and "{low}" == "-1/2 is out of range: it's below the grid's lowest value"
  expect grid.neighbors(Fraction(3, 2)) fails high
    and "{high}" == "3/2 is out of range: it's above the grid's highest value"
}

test "a grid with several faults is refused for the first" {
  (five, one) = (Fraction(5), Fraction(1))
  expect EvenGrid(Fraction(0), lowest: five, highest: one) fails step
    and "{step}" == "a grid's step must be more than 0"
  expect EvenGrid(Fraction(2), lowest: five, highest: one) fails end
    and "{end}" == "the grid can't end at 5, which is between two of its steps"
  expect FloatGrid(10, 1_000_001, 1_000_001, 1_000_001) fails digits
    and "{digits}" == "a float grid can't have more than 1,000,000 digits"
}

test "a refusal says that a grid needs values, or a larger radix" {
  expect ListedGrid([]) fails empty and "{empty}" == "a grid needs at least one value"
  expect FloatGrid(1, 3, 0, 0) fails radix and "{radix}" == "a grid's radix must be at least 2"
}

test "a table adds up both ways with a user's own source of bits" {
  var bits = SystemBits {}
  owed = Table(List.filled(120, List.filled(3, Fraction(100, 3))))
  paid = owed.round(EvenGrid(Fraction(1, 100)), edit bits)
  expect paid != owed and [Fraction(3333, 100), Fraction(3334, 100)].has(paid.rows[0][0])
  expect paid.row_totals() == List.filled(120, Fraction(100))
  expect "{paid.column_totals()}" == "[4000, 4000, 4000]" and paid.total() == Fraction(12_000)
}

test "a user can tell which row has the wrong length, even if a cell is out of range too" {
  grid = EvenGrid(Fraction(5), Fraction(2), lowest: Fraction(-8), highest: Fraction(12))
  cells: List<List<Int>> = [[0, 13], [2, 7], [2], []]
  rows = cells.map(row => row.map(cell => Fraction(cell)))
  var no_bits = ByteBits([])
  var refused_row: Int? = none
  _ = Table(rows).round(grid, edit no_bits) catch UnevenRow(uneven) { refused_row = uneven.index }
  expect refused_row == 2
}

test "half cents that take turns all go to one person in a list, but not in a table" (byte: u8) {
  cents = EvenGrid(Fraction(1, 100))
  owed = List.filled(500, List.filled(2, Fraction(1, 200)))
  var bits = ByteBits(List.filled(200, byte))
  in_turn = Sequence.round_all(cents, owed.join([]), edit bits)
  pay = Table(in_turn.chunks(2).map(row => copy row)).column_totals()
  expect "{pay}" == if byte < 128 { "[5, 0]" } else { "[0, 5]" }
  expect Table(owed).round(cents, edit bits).column_totals() == List.filled(2, Fraction(5, 2))
}
