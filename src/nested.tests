import random
import ./bits { ByteBits }
import ./testing/odds { expect_unbiased_wholes, long_odds }

// A generated tree, whose values are counted in twelfths.
type Shape = leaf(i8) | branch(List<Shape>)

// Each value adds dozens of strings of bits to try, so the trees that try them all are kept small.
type SmallShape = Shape where leaves(build(it)).size <= 10

fn build(shape: Shape) -> Nested {
  match shape {
    :leaf(twelfths) => :value(Fraction(twelfths, 12))
    :branch(shapes) => :group(shapes.map(build))
  }
}

fn leaves(nested: Nested) -> List<Fraction> {
  match nested {
    :value(value) => [value]
    :group(members) => members.flat_map(leaves)
  }
}

fn expect_totals_near(rounded: Nested, original: Nested, step: Fraction) {
  expect rounded.total() == Fraction.sum(leaves(rounded))
  expect rounded.total().sub(Fraction.sum(leaves(original))).abs().compare(step) < 0
  match (rounded, original) {
    (:group(results), :group(members)) => {
      expect results.size == members.size
      for at, member in members { expect_totals_near(results[at], member, step) }
    }
    else => { expect rounded is :value(_) and original is :value(_) }
  }
}

test "a group of values has each of them, in order" {
  (first, second) = (Fraction(3), Fraction(-1, 2))
  expect Nested.group_of([first, second, second])
    == :group([:value(first), :value(second), :value(second)])
  expect Nested.group_of([]) == :group([])
}

test "a tree is rounded as the list of its values is" (shape: Shape, seed: Int) {
  grid = EvenGrid(Fraction(3, 7), Fraction(1, 5))
  var rng = random.new(seed), same_rng = random.new(seed)
  listed = Sequence.round_all(grid, leaves(build(shape)), edit same_rng)
  expect leaves(build(shape).round(grid, edit rng)) == listed
}

test "whatever the bits, every subtotal is within a step and every value keeps its odds" (
  shape: SmallShape,
) {
  original = build(shape)
  grid = EvenGrid(Fraction(1))
  expect_unbiased_wholes(leaves(original), (edit bits) => {
    rounded = original.round(grid, edit bits)
    expect_totals_near(rounded, original, grid.step)
    leaves(rounded)
  })
}

test "subtotals that are whole stay exact, at every level" (seed: Int) {
  thirds = Nested.group_of(List.filled(3, Fraction(100, 3)))
  half: Nested = :value(Fraction(1, 2))
  budget: Nested = :group([half, :group([thirds, :group([]), thirds]), half])

  var rng = random.new(seed)
  rounded = budget.round(EvenGrid(Fraction(1)), edit rng)
  expect rounded.total() == Fraction(201)
  expect rounded is :group([_, :group([first, _, second]), _])
    and first.total() == Fraction(100)
    and second.total() == Fraction(100)
}

test "a value is found out of range at any depth, but a subtotal never is" {
  grid = EvenGrid(Fraction(1), highest: Fraction(5))
  var rng = random.new(1)
  fine = Nested.group_of([Fraction(9, 2), Fraction(9, 2)])
  expect fine.round(grid, edit rng).total() == Fraction(9)

  bad: Nested = :group([fine, :group([Nested.group_of([Fraction(11, 2)])])])
  expect bad.round(grid, edit rng) fails OutOfRange.too_high(value) and value == Fraction(11, 2)
}

test "subtotals are within a step in larger trees too" (shape: Shape, seed: Int) {
  grid = EvenGrid(Fraction(3, 7), Fraction(1, 5))
  var rng = random.new(seed)
  expect_totals_near(build(shape).round(grid, edit rng), build(shape), grid.step)
}

test "odds that don't fit a machine's numbers are kept exactly" {
  grid = EvenGrid(Fraction(1))
  odds = each(long_odds())
  original: Nested = :group([:value(odds), Nested.group_of([Fraction(-1, 3), odds.neg()])])
  expect_unbiased_wholes(leaves(original), (edit bits) => leaves(original.round(grid, edit bits)))
}

test "a tree is refused for its first value that's out of range, and its bits stay used" {
  grid = EvenGrid(Fraction(1), lowest: Fraction(0), highest: Fraction(5))
  (half, low, high) = (Fraction(1, 2), Fraction(-1), Fraction(6))
  tree: Nested = :group([Nested.group_of([half, low]), :value(high)])
  var bits = ByteBits([0])
  expect tree.round(grid, edit bits) fails OutOfRange.too_low(value) and value == low
  expect bits.used == 1
}

test "a tree that's just one value is rounded or refused as that value is" {
  tree: Nested = :value(Fraction(7, 3))
  (byte, expected, used) = each((u8(0), 3, 2), (u8(255), 2, 1))
  var bits = ByteBits([byte]), no_bits = ByteBits([])
  expect tree.round(EvenGrid(Fraction(1)), edit bits) == :value(Fraction(expected))
  expect bits.used == used

  up_to_two = EvenGrid(Fraction(1), lowest: Fraction(0), highest: Fraction(2))
  expect tree.round(up_to_two, edit no_bits) fails OutOfRange.too_high(value)
    and value == Fraction(7, 3)
}

test "empty groups keep their places, and take no bits" {
  grid = EvenGrid(Fraction(1))
  hollow: Nested = :group([:group([]), :group([:group([])])])
  var no_bits = ByteBits([]), bits = ByteBits([96])
  expect hollow.round(grid, edit no_bits) == hollow

  tree = around_an_empty_group([Fraction(1, 4), Fraction(1, 2), Fraction(3, 4), Fraction(-1, 3)])
  expect tree.round(grid, edit bits) == around_an_empty_group([0, 1, 1, -1].map(n => Fraction(n)))
  expect bits.used == 2
}

// Returns the tree [a, [b, [], [c]], d].
fn around_an_empty_group(values: [Fraction]) -> Nested {
  middle: Nested = :group([:value(values[1]), :group([]), Nested.group_of([values[2]])])
  :group([:value(values[0]), middle, :value(values[3])])
}
