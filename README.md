# dither
This Stet package rounds exact values up or down at random, so that the average result is the value
itself. For example, 2.3 becomes 3 three times in ten, and otherwise 2. Use it where rounding to the
nearest step would make tiny updates vanish, or let small errors pile up, as with money or 16-bit
floats. It can also keep running totals, subtotals and a table's totals less than one step from the
truth.

## A first program
Add the package to your program with `stet add PATH/TO/THIS/FOLDER local/dither`. To round, you give
it values as exact fractions, a *grid* of the values that are allowed, and a source of random bits.

```stet
import local/dither { EvenGrid, Fraction, Grid, Nested, Sequence }
import random

fn main() {
  var rng = random.new(2027)  // The seed is fixed so that this prints the same each time.
  cents = EvenGrid(Fraction(1, 100))
  third = Fraction(10, 3)

  // This is 3.34 a third of the time, and otherwise 3.33.
  price = cents.round(third, edit rng)
  Console.print("One price: {dollars(price)}")

  // Each share has those same odds, but together they always make 10.
  shares = Sequence.round_all(cents, [third, third, third], edit rng)
  Console.print("Three shares: {shares.map(dollars).join(", ")}")

  // Each team's subtotal is within a cent, and the whole is always 20.
  teams: Nested = :group([2, 4].map(size => Nested.group_of(List.filled(size, third))))
  Console.print("Two teams: {dollars(teams.round(cents, edit rng).total())}")
}

fn dollars(amount: Fraction) -> Text {
  amount.to_decimal(2) else panic("it's a whole number of cents")
}
```

It prints:

```text
One price: 3.33
Three shares: 3.33, 3.34, 3.33
Two teams: 20.00
```

A fixed seed makes the same choices in every run, so they won't average out over many runs. For new
bits each time, write `random.new(Random.bytes(8).load_le64(0))`. demo/main.stet is a longer tour.

## Choosing a call
| To round | Call | Grid |
|-|-|-|
| [One value](#one-value) | `grid.round(value, edit bits)` | any |
| [A batch](#batches), where changing one value never moves another | `grid.round_batch(values, edit bits)` | any |
| [Values as they arrive](#sequences-lists-and-trees), with a close running total | `sequence.round(value, edit bits)` | even |
| [A list](#sequences-lists-and-trees), with the total of every run close | `Sequence.round_all(grid, values, edit bits)` | even |
| [A tree of groups](#sequences-lists-and-trees), with every subtotal close | `nested.round(grid, edit bits)` | even |
| [A table](#tables), with totals close across and down | `Table(rows).round(grid, edit bits)` | even |

What's promised of a call is under [Every call](#every-call), and in that call's own section. The
last sections cover [grids](#grids), [fractions](#fractions), [random bits](#random-bits) and
[the cost of long totals](#the-cost-of-long-totals).

## Every call
A value's *neighbors* are the grid values just below it and just above it. A value beyond the grid
fails with `OutOfRange`, which is `:too_low(value)` or `:too_high(value)`. The grid's ends don't
limit a total.

A value of ordinary size takes a microsecond or two. The inputs that each section lists under
"Limits" cost more, and so do long totals, so restrict them if they come from outside.

What this page calls proved holds for every grid and value, in each call that returns. Some proofs
read the random bits as the binary digits of a number from 0 to 1, which is *the bits' number*.
Those cover a `ByteBits` and a `random.Rng`. Your own source of bits runs the same code, but they
only cover it if you give it a `spec fn spells` (see src/bits.stet). The proofs assume that your
bits are fair and independent, and that the claims of `big` and `random` are true.

**Proved, whatever the bits:**
- A value on the grid never changes, and any other becomes one of its neighbors.
- A call never succeeds for a value beyond the grid. `OutOfRange` names one of the call's values,
  which is past every grid value on the side that it says.

**Only tested:**
- A call returns, and unless it's a batch, it takes two bits a value at most on average. The tests
  try every string of bits, to a length of at least 40, and add up each result's chance exactly.
  That checks the odds a second time, including those whose denominators take hundreds of bits.

## One value
`grid.round(value, edit bits)` rounds a value by itself. `grid.neighbors(value)` does nothing
random, and returns `below`, `above` and the exact `chance_up`. Import `Grid` to call either.

**Proved, whatever the bits:**
- The odds that `neighbors` reports average out to exactly the value.
- Rounding to a float never flips a sign.

**Proved, for a `ByteBits` or a `random.Rng`:**
- The value goes up just when the bits' number is below `chance_up`.
- The value doesn't drift. If you round it once for each string of n bits, followed by zeros, the
  average misses it by less than 1/2^n of the gap between its neighbors. That's proved of real calls
  for n up to 48, by an argument that holds for any n.

**Only tested:**
- Values that are rounded one after another never share a bit.

## Batches
A batch gives each value a byte of its own, so that you can change one value and compare two runs.
It takes any grid and any source of bits, and promises nothing of its totals. Import `Grid` to call
it.

```stet
import local/dither { ByteBits, EvenGrid, Fraction, Grid }

fn main() {
  wholes = EvenGrid(Fraction(1))
  bytes: List<u8> = [0, 200, 191]  // Draw these at random, and keep them to compare runs.

  var values: List<Fraction> = [Fraction(5), Fraction(5, 2), Fraction(-5, 4)]
  var bits = ByteBits(bytes)
  Console.print("{wholes.round_batch(values, edit bits)}")

  // With the same bytes, only the value that changed can move.
  values[0] = Fraction(21, 4)
  bits = ByteBits(bytes)
  Console.print("{wholes.round_batch(values, edit bits)}")
}
```

```text
[5, 2, -1]
[6, 2, -1]
```

Each value takes the source's next eight bits, even if it's on the grid, and reads them as a byte
with the first bit highest. Low bytes send it up: at a chance p, it goes up if byte + 1 <= 256p, and
down if byte >= 256p. The next call carries on after the last byte. If the bits run out, the call
fails with no partial results.

The odds are exact, even if they aren't a whole number of 256ths. At 1/3, 0 to 84 go up, 86 to 255
go down, and 85 is a *tie*, which has to go up a third of the time. So the value reads on, through
the batch's later bytes and then its earlier ones, as further digits of its own number. Changing
another value's byte can therefore move a result after a tie, so the results aren't quite
independent.

**If every byte of the batch ties, it takes more,** a byte at a time, and the next call starts that
much later. For each value of a batch of n, the chance is 1 in 256^n at most: 1 in 256 for a batch
of one, and 1 in 4 billion for a batch of four. So give a very small batch some spare bytes.

**Proved, whatever the bits:**
- A batch has a result for each value, in order, and rounding it to floats never flips a sign.
- It's out of range just when one of its values is. It names the first such value, and draws no
  bits.

**Proved, for a `ByteBits` or a `random.Rng`:**
- With the same bits, changing one value never changes another result in that batch, if neither run
  is refused or runs out of bits. Later calls aren't covered, since a very small batch may take
  extra bytes.
- A value goes up just when its own number is below `chance_up`. That number starts with its own
  byte, which settles all but a tie, and uses none of the source's bytes twice.

**Only tested:**
- A batch takes just a byte for each value, or as few more as it can if they all tie, and the next
  call carries on from there.
- A value's results average out to it. The tests try all 65,536 pairs of bytes for a batch of two,
  and compare larger batches with `grid.round`.

**Limits:**
- A million values take about 2 s and 500 MB to round to bfloat16.
- Ties take time that grows with the square of their count. 10,000 thirds whose bytes are all 85
  take 3 s.

## Sequences, lists and trees
These three calls round in the same way, and each takes an `EvenGrid`.
- `Sequence(grid)` makes a sequence, and `sequence.round(value, edit bits)` rounds its next value.
  `sequence.drift()` is the exact error of its running total.
- `Sequence.round_all(grid, values, edit bits)` rounds a list, and keeps the total of every run of
  consecutive values close.
- `nested.round(grid, edit bits)` rounds a tree of `:value(x)` and `:group(members)`, and keeps each
  group's `total()` close. `Nested.group_of(values)` makes a group from a list.

The results aren't independent. They share one random number, so a row of halves alternates up and
down.

**A value that depends on earlier results can be biased,** though a sequence's totals stay close
either way. Interest on a rounded balance is such a value, so use `grid.round` there if the average
matters most.

**Amounts that take turns in one list can all go the same way,** since every run has to stay close.
If two people are each owed half a cent 500 times, in alternate entries, one gets 5.00 and the other
nothing. Use a [table](#tables) with a column for each person, which pays each of them 2.50.

**Proved, whatever the bits:**
- A sequence's running total is less than a step from the true one. In a list, so is the total of
  every run, and in a tree, so is every subtotal and the grand total.
- On a grid through 0, a list whose total is a whole number of steps keeps exactly that total.
- A tree keeps its shape, and `Nested.group_of` keeps its values in order.

**Proved, for a `ByteBits` or a `random.Rng`:**
- The bits' number fixes every result, and a `Sequence` keeps that number when its bits run out.
- A value in a list or a tree doesn't drift, in the same sense as [one value](#one-value). A
  `Sequence` rounds as a list does, if its values don't depend on its results.

**Only tested:**
- A list or a tree is refused for its first value that's out of range.
- Rounding and totaling a tree don't run out of stack. test/deep_groups.stet tries a million levels.

**Limits:**
- Unrelated denominators and long decimals are slow. See
  [the cost of long totals](#the-cost-of-long-totals).
- Groups can be as deep as memory allows, and a million levels take a second or two to round or
  total. But Stet's own `==`, hashing and printing use the stack, and can panic on a tree that deep.

## Tables
A table keeps its totals close both across and down. It takes an `EvenGrid`.

```stet
import local/dither { EvenGrid, Fraction, Table }
import random

fn main() {
  var rng = random.new(2027)

  // Three partners share 100.00 a month, for 120 months.
  owed = Table(List.filled(120, List.filled(3, Fraction(100, 3))))
  paid = owed.round(EvenGrid(Fraction(1, 100)), edit rng)

  // The spare cent goes to a partner at random, but everything adds up whatever the bits.
  Console.print("The first month: {paid.rows[0]}, which makes {paid.row_totals()[0]}")
  Console.print("All months: {paid.column_totals()}, which makes {paid.total()}")
}
```

```text
The first month: [3333/100, 3333/100, 1667/50], which makes 100
All months: [4000, 4000, 4000], which makes 12000
```

Each cell becomes one of its neighbors with the right average, as a single value does. The same
table, grid and bits always give the same result. These totals are all less than a step from the
truth, while other runs and blocks of cells have no such promise:
- each row's total, and its running total from the first column;
- each column's total, and its running total from the first row;
- the total of the first so many whole rows, or whole columns, and so the grand total.

`Table(rows)` fails with `UnevenRow` if the rows differ in length. Its `index` is that of the first
row to differ from the top one, counting from 0, though its message counts from 1.

**Proved, whatever the bits:**
- `Table(rows)` fails just when the rows differ in length, and names the first that differs.
- A table keeps its shape, and its row, column and grand totals are the exact sums of its cells.
- It's out of range just when one of its cells is. It names the first such cell, reading row by row,
  and draws no bits.

**Only partly proved:**
- Its cells don't drift. A table is rounded by a series of two-way gambles. It's proved that the
  bits' number decides each gamble with the right odds, and that at those odds each cell averages
  exactly its value. That `round` gives each gamble its own bits, and then follows its result, is
  only tested.

**Checked on every call:**
- The totals above are within a step. The check is proved to cover every one of them, and `round`
  panics if it fails. That it never does is only tested. There are also smaller checks along the
  way, such as that no cell is left undecided, and it's only tested that those never fail.

**Only tested:**
- A table takes two bits at most on average for each cell that's off the grid, and none for the
  rest. The tests follow every gamble both ways, in all the small tables of halves, thirds and
  fifths and in others.
- More bytes after the same ones give the same table.
- Tables of 5,000 by 12, 12 by 5,000 and 200 by 200 each take ten seconds at most, or
  test/large_tables.stet fails.

**Limits:** Unrelated denominators and long decimals are slow, as
[the cost of long totals](#the-cost-of-long-totals) shows. These times are for amounts of four
decimals, rounded to cents by an optimized build:

| Rows by columns | Time | Memory |
|-|-|-|
| 5,000 by 12, or 12 by 5,000 | 0.3 to 0.4 s | 55 MB |
| 200 by 200 | 0.2 s | 30 MB |
| 1,000 by 1,000 | 5 s | 730 MB |

## Grids
- `EvenGrid(step, origin, lowest, highest)` has the values `origin + n * step`. Only `step` is
  needed: the origin is 0, and there are no ends, unless you give them. An end that's between two
  steps is refused, and not moved inward.
- `FloatGrid(radix, digits, min_exponent, max_exponent)` has the values `±d.dd…d × radix^exponent`,
  with one zero and the subnormals. It has no infinities, so anything past its largest value is out
  of range, however slightly. `FloatGrid.binary16()`, `bfloat16()`, `binary32()` and `binary64()`
  are ready made.
- `ListedGrid(values)` has the values that you list, in any order. They may repeat, and there has to
  be at least one.

A grid that makes no sense fails with `BadGrid`. So does a float grid with more than 1,000,000
digits, a lowest exponent above 1,000,000 or a highest exponent below -1,000,000.

**Checked on every call:** `ListedGrid(values)` has sorted its values.

**Only tested:** The four ready-made formats match the standard ones.

**Limits:** A float grid is slow if its steps take many digits to write, near the value or at the
end that it's past. A million decimal digits take some 30 ms a value, and the most extreme grid
that's accepted, with a radix of two billion, takes 3 s. A wide range of exponents costs nothing,
unless you ask for `largest()`, which in effect hangs at an exponent of two billion.

## Fractions
A `Fraction` is exact, and of any size. Make one with `Fraction(1, 3)`, `Fraction.parse("0.125")`,
`from_float` or `from_integers`. It has `add`, `sub`, `mul`, `div`, `compare`, `to_decimal` and
`to_float`, and `Fraction.sum(values)` adds up a list.

**Proved:** Adding, subtracting, multiplying, dividing and comparing fractions is exact.

**Checked on every call:** A common divisor that's canceled really divides both numbers.

**Only tested:** Fractions are in lowest terms, which `==` relies on, and they convert correctly to
and from text and floats.

## Random bits
`bits` is a `random.Rng`, a `ByteBits(bytes)` or your own `BitSource`, which has the one method
`next_bit`. Outside a batch, bits are drawn only until the result is settled, so even odds of 1/3
are exact.

**If a `ByteBits` fails with `OutOfBits`, run the work again with the same bytes followed by more,**
since a retry with new ones would be biased. A `Sequence` remembers its bits, so its `round` just
needs the same value and the further bytes.

**Proved:** A `ByteBits` gives its bytes' bits in order, and only runs out after the last. A
`random.Rng` uses one of its numbers for each bit, and gives a 1 just when that's in the upper half
of their range.

**Limits:** A source that isn't random could go on forever, by spelling out the odds themselves, as
0101… does for 1/3. For bytes that do so, the time grows with the square of their size, and 40 KB
take 5 s.

## The cost of long totals
Sums, sequences, lists, trees and tables keep exact totals, which two kinds of input make long.

**Unrelated denominators.** An exact total needs their least common multiple, so the time grows with
the square of their count. Decimals and floats share theirs, so their count costs nothing extra,
though their length does.
- In a sequence, a list or a tree, 10,000 values with random 9-digit denominators take half a
  second, and 40,000 take six seconds.
- In a table with a 9-digit denominator for each row, 1,000 rows of 12 take 0.3 s, and 5,000 take
  6 s. With one for each cell, 200 by 200 takes 24 s.

**Long decimals.** Each value's time grows a little faster than its digits, and exact compound
interest gains digits every day. So twice the days take over four times as long. These times are for
10,950 days, whose last values have 44,000 and 57,000 digits, in an optimized build:

| Call | 0.01% a day | 4.25% a year |
|-|-|-|
| A sum, or a group's total | 1.2 s | 1.6 s |
| Rounding a sequence, a list or a group to cents | 2 s | 2.7 s |
| Rounding a table of one column or one row | 10 s | 15 s |

The values themselves take 200 to 260 MB, and a table needs several times that. A total is this
quick if its denominator is mostly a power of a few primes below 100, or of one factor by which each
value's differs from the last. Otherwise an addition of 50,000 digits takes some 15 ms. The shortest
values are best put first: reversed or shuffled, the list at 4.25% takes 25 s.

**Only tested:** test/compound_interest.sh fails if one of those sums, sequences, lists or groups
takes more than ten seconds, or a table at 0.01% more than thirty.
