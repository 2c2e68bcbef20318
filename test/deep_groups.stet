// Rounds and totals very deep groups with the built package, and prints how long each took.

import dither { ByteBits, EvenGrid, Fraction, Nested, OutOfRange }

const time_limit = 10s
const wholes = EvenGrid(Fraction(1))
const half: List<u8> = [128, 0, 0, 0, 0, 0, 0, 0]

data Wrong { what: Text }
data TooSlow { time: Duration }

fn main() {
  timed("a half inside 1,000,000 groups", check_wrapped_half)
  timed("a ledger of 300,000 thirds", check_ledger)
}

fn check_wrapped_half() {
  depth = 1_000_000
  var tree: Nested = :value(Fraction(1, 2))
  for _ in 0..depth { tree = :group([tree]) }
  verify("the total", tree.total() == Fraction(1, 2))

  for (byte, expected) in [(u8(0), 1), (u8(255), 0)] {
    var bits = ByteBits([byte])
    var rounded = tree.round(wholes, edit bits)
    for _ in 0..depth { verify("the depth", descend(edit rounded, 0) == []) }
    verify("the value", rounded == :value(Fraction(expected)))
  }
}

fn check_ledger() {
  var entries = List.filled(300_000, Fraction(1, 3)), bits = ByteBits(half)
  ledger = ledger_of(entries)
  var rounded = ledger.round(wholes, edit bits)
  verify("the totals", ledger.total() == Fraction(100_000) and rounded.total() == Fraction(100_000))
  for at in reverse 1..entries.size {
    expected = Fraction(if at % 3 == 1 { 1 } else { 0 })
    verify("an entry", descend(edit rounded, 0) == [:value(expected)])
  }

  verify("the first entry", rounded == :value(Fraction(0)))

  entries[0] = Fraction(2)
  entries[entries.size - 1] = Fraction(-1)
  zero_or_one = EvenGrid(Fraction(1), lowest: Fraction(0), highest: Fraction(1))
  var refusal: OutOfRange? = none
  _ = ledger_of(entries).round(zero_or_one, edit bits) catch OutOfRange(problem) {
    refusal = problem
  }

  verify("the refusal", refusal == OutOfRange.too_high(Fraction(2)))
}

// Groups everything so far with each new entry.
fn ledger_of(entries: [Fraction]) -> Nested {
  var ledger: Nested = :value(entries[0])
  for entry in entries[1..] { ledger = :group([ledger, :value(entry)]) }
  ledger
}

// Replaces a group with one of its members, and returns the others. Deep trees are compared a level
// at a time, since `==` would run out of stack.
fn descend(edit tree: Nested, at: Int) -> List<Nested> {
  :group(members) = edit tree else fail Wrong { what: "the shape" }
  var others = replace(edit members, [])
  tree = others.remove(at)
  others
}

fn verify(what: Str, is_right: Bool) {
  if not is_right { fail Wrong { what } }
}

fn timed<E>(name: Str, work: fn() fails E) fails E | TooSlow {
  start = Clock.monotonic()
  work()
  time = Clock.monotonic() - start
  Console.print("{name}: {time}")
  if time > time_limit { fail TooSlow { time } }
}
