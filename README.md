# dither
Rounds exact values up or down at random to a grid, with no drift on average. 2.3 becomes 3 three
times in ten, and otherwise 2, so tiny updates don't vanish and small errors don't pile up. On an
evenly spaced grid, it can also keep running totals, subtotals and a table's totals both ways less
than one step from the truth.

Add it to a Stet program with `stet add PATH/TO/THIS/FOLDER local/dither`, and then:

```stet
import local/dither { EvenGrid, Fraction, Grid, Nested, Sequence }
import random

fn main() {
  var rng = random.new(Random.bytes(8).load_le64(0))
  cents = EvenGrid(Fraction(1, 100))
  third = Fraction(10, 3)

  // 3.34 a third of the time, and otherwise 3.33.
  price = cents.round(third, edit rng)
  Console.print(price.to_decimal(2) else panic("it's a whole number of cents"))

  // Each share has those same odds, but together they always make 10.
  shares = Sequence.round_all(cents, [third, third, third], edit rng)
  Console.print("{Fraction.sum(shares)}")

  // Each team's subtotal is within a cent, and the whole is always 20.
  teams: Nested = :group([2, 4].map(size => Nested.group_of(List.filled(size, third))))
  Console.print("{teams.round(cents, edit rng).total()}")
}
```

demo/main.stet is a longer tour.

## Grids
| Grid | Its values |
|-|-|
| `EvenGrid(step, origin, lowest, highest)` | `origin + n * step`. Only `step` is needed: the origin is 0, and there are no ends, unless you give them. |
| `FloatGrid(radix, digits, min_exponent, max_exponent)` | `±d.dd…d × radix^exponent`, with zero and subnormals. `FloatGrid.binary16()`, `bfloat16()`, `binary32()` and `binary64()` are ready made. |
| `ListedGrid(values)` | The values that you list, in any order. |

A grid that makes no sense fails with `BadGrid`. So does a float grid with more than 1,000,000
digits, a lowest exponent above 1,000,000 or a highest exponent below -1,000,000.

## Rounding
| Call | What it does |
|-|-|
| `grid.round(value, edit bits)` | Rounds one value. Import `Grid` to call this or the next two. |
| `grid.round_batch(values, edit bits)` | Rounds a list with a byte for each value, so that changing one never moves another. See Batches. |
| `grid.neighbors(value)` | Returns `below`, `above` and the exact `chance_up`, with nothing random. |
| `Sequence(grid)`, then `sequence.round(value, edit bits)` | Rounds values as they arrive. `sequence.drift()` is the running total's error. |
| `Sequence.round_all(grid, values, edit bits)` | Rounds a list, keeping the total of every run of consecutive values close. |
| `nested.round(grid, edit bits)` | Rounds a tree of `:value(x)` and `:group(members)`, keeping each `total()` close. |
| `Table(rows).round(grid, edit bits)` | Rounds a table, keeping its totals close across and down. See Tables. |

The last four take an `EvenGrid`. A value beyond the grid fails with `OutOfRange`, which is
`:too_low(value)` or `:too_high(value)`.

Coordinated results aren't independent. Those of a sequence, a list or a tree share one random
number, so a row of halves alternates up and down. Each is unbiased as long as its value doesn't
depend on earlier results. Interest on a rounded balance does, so use `grid.round` there if the
average matters most. A sequence's totals stay close either way.

**Amounts that take turns in one list can all go the same way,** since every run has to stay close.
If two people are each owed half a cent 500 times, in alternate entries, one gets 5.00 and the other
nothing. Use a table with a column for each person (see Tables), which pays each of them 2.50.

## Batches
```stet
import local/dither { ByteBits, EvenGrid, Fraction, Grid }

fn main() {
  wholes = EvenGrid(Fraction(1))
  bytes: List<u8> = [0, 200, 191]  // Draw these at random, and keep them to compare runs.

  var values: List<Fraction> = [Fraction(5), Fraction(5, 2), Fraction(-5, 4)]
  var bits = ByteBits(bytes)
  Console.print("{wholes.round_batch(values, edit bits)}")  // [5, 2, -1]

  // With the same bytes, only the value that changed can move.
  values[0] = Fraction(21, 4)
  bits = ByteBits(bytes)
  Console.print("{wholes.round_batch(values, edit bits)}")  // [6, 2, -1]
}
```

A batch takes any grid and any source of bits. Each value takes the source's next eight bits, even
if it's on the grid, and reads them as a byte with the first bit highest. Low bytes send it up: at a
chance of 1/4, those are 0 to 63. The next call carries on after the last byte. Nothing is promised
of a batch's totals.

The odds are exact, even if they aren't a whole number of 256ths. At 1/3, 0 to 84 go up, 86 to 255
go down, and 85 is a tie, which has to go up a third of the time. So the value reads on, through the
batch's later bytes and then its earlier ones, as further digits of its number. It follows that:
- Changing another value never moves a result, but changing another value's byte can, after a tie.
  So the results aren't quite independent.
- **If every byte of the batch ties, it takes more,** a byte at a time, and the next call starts that
  much later. For each value of a batch of n, the chance is 1 in 256^n at most: 1 in 256 for a batch
  of one, and 1 in 4 billion for a batch of four. So give a very small batch some spare bytes.

`round_batch` fails with `OutOfRange` for the first value beyond the grid, before it draws any bits.
If the bits run out, it fails as a list does, with no partial results. A million values take about
2 s and 500 MB to round to bfloat16.

## Tables
```stet
import local/dither { EvenGrid, Fraction, Table }
import random

fn main() {
  var rng = random.new(Random.bytes(8).load_le64(0))

  // Three partners share 100.00 a month, for 120 months.
  owed = Table(List.filled(120, List.filled(3, Fraction(100, 3))))
  paid = owed.round(EvenGrid(Fraction(1, 100)), edit rng)

  // The spare cent goes to a partner at random, but everything adds up whatever the bits.
  Console.print("{paid.rows[0][0]}")  // 1667/50 (33.34) a third of the time, and otherwise 3333/100
  Console.print("{paid.row_totals()[0]}")  // 100
  Console.print("{paid.column_totals()}")  // [4000, 4000, 4000]
  Console.print("{paid.total()}")  // 12000
}
```

Each cell becomes one of its neighbors with the right average, as a single value does. A total is
the sum of its cells, and may pass the grid's ends. These are all less than a step from the truth:
- each row's total, and its running total from the first column;
- each column's total, and its running total from the first row;
- the total of the first so many whole rows, or whole columns, and so the grand total.

Other runs and blocks of cells have no such promise. The same table, grid and bits always give the
same result.

`Table(rows)` fails with `UnevenRow` if the rows differ in length. Its `index` is that of the first
row to differ from the top one, counting from 0, though its message counts from 1. `round` fails
with `OutOfRange` for the first cell beyond the grid, reading row by row, before it draws any bits.

A table takes two bits at most on average for each cell that's off the grid, and none for the rest.
These times are for amounts of four decimals, rounded to cents by an optimized build:

| Rows by columns | Time | Memory |
|-|-|-|
| 5,000 by 12, or 12 by 5,000 | 0.3 to 0.4 s | 55 MB |
| 200 by 200 | 0.2 s | 30 MB |
| 1,000 by 1,000 | 5 s | 730 MB |

## Fractions and bits
A `Fraction` is exact, and of any size. Make one with `Fraction(1, 3)`, `Fraction.parse("0.125")`,
`from_float` or `from_integers`. It has `add`, `sub`, `mul`, `div`, `compare`, `to_decimal` and
`to_float`.

`bits` is a `random.Rng`, a `ByteBits(bytes)` or your own `BitSource`, which has the one method
`next_bit`. Outside a batch, bits are drawn only until the result is settled, which takes two at
most on average, so even odds of 1/3 are exact. It follows that:
- A `ByteBits` can fail with `OutOfBits`. Run the work again with the same bytes followed by more,
  since a retry with new ones would be biased. A `Sequence` remembers its bits, so its `round` just
  needs the same value and the further bytes.
- A source that isn't random could go on forever, by spelling out the odds themselves: 0101… for 1/3.

## Limits
A value of ordinary size takes a microsecond or two. These cost more, so limit them if they come
from outside:
- **Unrelated denominators in one sequence, list or tree.** Its exact total needs their least common
  multiple, so the time grows with the square of their count. With random 9-digit ones, 10,000
  values take half a second, and 40,000 take six. Decimals and floats share theirs, so their
  count costs nothing extra, though their length does.
- **Unrelated denominators in a table,** for the same reason. With a 9-digit one for each row, 1,000
  rows of 12 take 0.3 s, and 5,000 take six. With one for each cell, 200 by 200 takes 24 s.
- **Long decimals.** Each value's time grows a little faster than its digits, and exact compound
  interest gains digits every day. So twice the days take over four times as long. These times are
  for 10,950 days, whose last values have 44,000 and 57,000 digits, in an optimized build:

  | Call | 0.01% a day | 4.25% a year |
  |-|-|-|
  | A sum, or a group's total | 1.2 s | 1.6 s |
  | Rounding a sequence, a list or a group to cents | 2 s | 2.7 s |
  | Rounding a table of one column or one row | 10 s | 15 s |

  The values themselves take 200 to 260 MB, and a table needs several times that. A total is this
  quick if its denominator is mostly a power of a few primes below 100, or of one factor by which
  each value's differs from the last. Otherwise an addition of 50,000 digits takes some 15 ms.
  The shortest values are best put first: reversed or shuffled, the list at 4.25% takes 25 s.
- **A float grid whose steps take many digits to write,** near the value or at the end that it's
  past. A million decimal digits take some 30 ms a value, and the most extreme grid that's accepted,
  with a radix of two billion, takes 3 s. A wide range of exponents costs nothing, unless you ask
  for `largest()`, which in effect hangs at an exponent of two billion.
- **Bytes that spell out the odds.** The time grows with the square of their size: 40 KB take 5 s.
  In a batch, 10,000 thirds whose bytes are all 85 take 3 s.

Groups can be as deep as memory allows, and a million levels take a second or two to round or total.
But Stet's own `==`, hashing and printing use the stack, and can panic on a tree that deep.

## What's proved
These hold for every grid and value, of each call that returns.

Whatever the bits:
- A value on the grid never changes, and any other becomes the grid value just below or just above.
- The odds that `neighbors` reports average out to exactly the value.
- A sequence's running total is less than a step from the true one. In a list, so is the total of
  every run, and in nested groups, so is every subtotal and the grand total.
- On a grid through 0, a list whose total is a whole number of steps keeps exactly that total.
- Rounding to a float never flips a sign.
- A batch has a result for each value, in order. A tree or a table keeps its shape, and
  `Nested.group_of` keeps its values in order.
- A table's row, column and grand totals are the exact sums of its cells.
- A call never succeeds for a value beyond the grid. `OutOfRange` names one of the call's values,
  which is past every grid value on the side that it says.
- A batch or a table is out of range just when one of its values is. It names the first such value,
  and draws no bits. `Table(rows)` fails just when the rows differ in length, and names the first
  that differs.
- Adding, subtracting, multiplying, dividing and comparing fractions is exact.

With a `ByteBits` or a `random.Rng`, whose bits are read as the digits of a number from 0 to 1:
- **The bits decide the side, with the reported odds.** `grid.round` goes up just when the number is
  below `chance_up`. In a sequence, a list or a tree, that one number fixes every result, and a
  `Sequence` keeps it when its bits run out.
- **A value doesn't drift, alone or in a list or a tree.** Round it once for each string of n bits,
  followed by zeros. The average misses it by less than 1/2^n of the gap between its neighbors.
  That's proved of real calls for n up to 48, by an argument that holds for any n. A `Sequence`
  rounds as a list does, if its values don't depend on its results.
- **With the same bits, changing one value of a batch never changes another result in that batch,**
  if neither run is refused or runs out of bits. Later calls aren't covered, since a very small
  batch may take extra bytes (see Batches).
- **A value in a batch goes up just when its own number is below `chance_up`.** That number starts
  with its own byte, which settles all but a tie, and uses none of the source's bytes twice.
- A `ByteBits` gives its bytes' bits in order, and only runs out after the last. A `random.Rng` uses
  one of its numbers for each bit, and gives a 1 just when that's in the upper half of their range.

Where those proofs stop:
- **That a table's cells don't drift is only partly proved.** A table is rounded by a series of
  two-way gambles. It's proved that the bits decide each gamble with the right odds, and that at
  those odds each cell averages exactly its value. That `round` gives each gamble its own bits, and
  then follows its result, is only tested.
- **That a table's totals are within a step is checked on every call.** The check is proved to cover
  every total listed under Tables, and `round` panics if it fails. That it never does is only
  tested. The same goes for the smaller checks along the way, such as that no cell is left
  undecided.
- Two more facts are checked on every call, and not proved: that a common divisor divides, and that
  a listed grid's values have been sorted.
- Your own source of bits runs the same code, but the second list above only covers it if you give
  it a `spec fn spells` (src/bits.stet).
- That your bits are fair and independent is assumed, and so are the claims of `big` and `random`.

## What's only tested
- **That a call returns,** and takes two bits a value at most on average, unless it's a batch. The
  tests try every string of bits, to a length of at least 40, and add up each result's chance
  exactly. That checks the odds a second time, including those whose denominators take hundreds of
  bits. For tables, they also follow every gamble both ways, in all the small tables of halves,
  thirds and fifths and in others.
- That a batch takes just a byte for each value, or as few more as it can if they all tie, and that
  the next call carries on from there.
- A batch's average, as a count of results. The tests try all 65,536 pairs of bytes for a batch of
  two, and compare larger batches with `grid.round`.
- That a table which is wholly on the grid draws no bits, and that more bytes after the same ones
  give the same table.
- A table's speed. test/large_tables.stet fails if 5,000 by 12, 12 by 5,000 or 200 by 200 takes more
  than ten seconds.
- The speed of long decimals. test/compound_interest.sh fails if a sum, a sequence, a list or a
  group under Limits takes more than ten seconds, or a table at 0.01% more than thirty.
- That rounding and totaling don't run out of stack. test/deep_groups.stet tries a million levels.
- That values which are rounded alone, one after another, never share a bit.
- That the four ready-made formats match the standard ones.
- That the value which a list or a tree is refused for is its first that's out of range.
- That fractions are in lowest terms, which `==` relies on, and their conversions to and from text
  and floats.
