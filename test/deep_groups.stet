// Rounds and totals very deep groups with the built package, and prints how long each took.

import dither { ByteBits, EvenGrid, Fraction, Nested, OutOfRange, Sequence }
import random
import ./helpers/checks { Wrong, timed, verify, verify_error }
import ./helpers/ledger { ledger_of }

const time_limit = 10s
const wholes = EvenGrid(Fraction(1))
const half: List<u8> = [128, 0, 0, 0, 0, 0, 0, 0]

fn main() {
  Console.print("a half inside 1,000,000 groups")
  check_wrapped_half()
  Console.print("a ledger of 300,000 thirds")
  check_ledger()
  Console.print("1,000,000 levels of random shape")
  check_random_levels()
  Console.print("10,000 levels of 20 values each")
  check_wide_levels()
}

fn check_wrapped_half() {
  depth = 1_000_000
  var tree: Nested = :value(Fraction(1, 2))
  for _ in 0..depth { tree = :group([tree]) }
  verify("the total", timed("total", () => tree.total(), time_limit) == Fraction(1, 2))

  for (byte, expected) in [(u8(0), 1), (u8(255), 0)] {
    var bits = ByteBits([byte])
    var rounded = timed("round", () => tree.round(wholes, edit bits), time_limit)
    for _ in 0..depth { verify("the depth", descend(edit rounded, 0) == []) }
    verify("the value", rounded == :value(Fraction(expected)))
  }
}

fn check_ledger() {
  var entries = List.filled(300_000, Fraction(1, 3)), bits = ByteBits(half)
  ledger = ledger_of(entries)
  var rounded = timed("round", () => ledger.round(wholes, edit bits), time_limit)
  verify("the total", timed("total", () => ledger.total(), time_limit) == Fraction(100_000))
  verify("the rounded total", rounded.total() == Fraction(100_000))
  for at in reverse 0..entries.size {
    expected = Fraction(if at % 3 == 1 { 1 } else { 0 })
    verify("an entry", descend(edit rounded, 0) == [:value(expected)])
  }

  verify("the deepest level", rounded == :group([]))

  entries[0] = Fraction(2)
  entries[entries.size - 1] = Fraction(-1)
  zero_or_one = EvenGrid(Fraction(1), lowest: Fraction(0), highest: Fraction(1))
  var refusal: OutOfRange? = none
  _ = ledger_of(entries).round(zero_or_one, edit bits) catch OutOfRange(problem) {
    refusal = problem
  }

  verify("the refusal", refusal == OutOfRange.too_high(Fraction(2)))
}

// What's beside the deeper group at one level of a tree.
type Sibling = value | group_of_one | empty_group
data Level { sibling: Sibling, is_before: Bool }

// However a tree is deep, it keeps its shape, and has the total and the results of its list.
fn check_random_levels() {
  var rng = random.new(1), tree: Nested = :group([])
  var levels = List<Level>(), before = List<Fraction>(), after = List<Fraction>()
  for _ in 0..1_000_000 {
    level = Level { sibling: Sibling.all[rng.below(3)], is_before: rng.below(2) == 0 }
    value = Fraction(rng.below(100) - 50, 12)
    edit side = if level.is_before { before } else { after }
    if level.sibling is not :empty_group { side.push(value) }
    sibling = level.sibling.holding(value)
    tree = if level.is_before { :group([sibling, tree]) } else { :group([tree, sibling]) }
    levels.push(level)
  }

  values = before.reversed() + after
  verify("the total", timed("total", () => tree.total(), time_limit) == Fraction.sum(values))

  var same_rng = copy rng
  var rounded = timed("round", () => tree.round(wholes, edit rng), time_limit)
  listed = Sequence.round_all(wholes, values, edit same_rng)
  var first = 0, last = listed.size - 1
  for level in levels.reversed() {
    expected = level.sibling.holding(listed[if level.is_before { first } else { last }])
    verify("a level", descend(edit rounded, if level.is_before { 1 } else { 0 }) == [expected])
    if level.sibling is :empty_group { continue }
    if level.is_before { first += 1 } else { last -= 1 }
  }

  verify("the deepest level", rounded == :group([]))
}

fn Sibling.holding(self, value: Fraction) -> Nested {
  match self {
    :value => :value(value)
    :group_of_one => Nested.group_of([value])
    :empty_group => :group([])
  }
}

fn check_wide_levels() {
  var rng = random.new(1), tree: Nested = :group([])
  values = List.filled_by(200_000, _ => Fraction(rng.below(1_000_000), 1 + rng.below(12)))
  for level in values.chunks(20) { tree = :group([Nested.group_of(level), tree]) }

  cents = EvenGrid(Fraction(1, 100))
  rounded = timed("round", () => tree.round(cents, edit rng), time_limit)
  verify_error(rounded.total().sub(Fraction.sum(values)), cents.step)
}

// Replaces a group with one of its members, and returns the others. Deep trees are compared a level
// at a time, since `==` would run out of stack.
fn descend(edit tree: Nested, at: Int) -> List<Nested> {
  :group(members) = edit tree else fail Wrong { what: "the shape" }
  var others = replace(edit members, [])
  tree = others.remove(at)
  others
}
