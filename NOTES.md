# Notes

## Open questions
None.

## Rules that must always hold
1. A value that's on the grid never changes, and nor does such a cell of a table.
2. Any other value or cell becomes the grid value just below it or the one just above it.
3. Rounding doesn't drift: with fair bits, each value's average result is exactly that value, whether
   it's rounded alone, in a batch, in a sequence, in a group or in a table. In a sequence, that's for
   a value that doesn't depend on the earlier results.
4. Along a sequence, the running total is always less than one step from the true one. In a list, so
   is the total of every run of consecutive values.
5. In nested groups, every subtotal and the grand total is less than one step from the true one.
6. A value beyond the grid is reported as out of range, and never clamped. No other value is.
7. In a rounded table, a total is the sum of its cells, and each of these is less than one step from
   the true one, all at once and for any bits:
   - each row's total, and its running total from the first column up to any column;
   - each column's total, and its running total from the first row down to any row;
   - the total of the first so many whole rows, or whole columns, and so the grand total.
8. With the same bits, changing one value of a batch never changes another value's result.

## Other rules
- A sequence keeps its total close even when a value depends on its earlier results, as interest on
  a rounded balance does. That value's average gives way, since no method can keep both.
- A sequence's drift stays exact, though unrelated denominators make it slow.
- A tree's depth has no limit. A million levels are rounded or totaled within ten seconds, by the
  same rules as any other depth.
- A float grid is refused for the first of these: its radix, having no values, more than 1,000,000
  digits, or exponents that are all above 1,000,000 or all below -1,000,000.
- A grid's ends limit values, and not totals, in a table too.
- An even grid's ends have to be on its steps. Others are refused, and not moved inward.
- A float grid has one zero and no infinities, so anything past its largest value is out of range,
  however slightly. Its radix, digits and exponents are 32-bit numbers.
- A listed grid may repeat a value, and may have just one. It can't be empty.
- A list or a tree fails at its first value that's out of range, and the bits drawn so far stay used.
- Running out of bits is reported as "the random bits ran out, and starting over with new ones would
  bias the result".
- A batch takes a byte for each value, in order, even for one that's on the grid. A byte's first bit
  is its highest. At a chance p of going up, the value goes up if byte + 1 <= 256p, and down if
  byte >= 256p.
- A byte between those is a tie. The value then reads the batch's later bytes as further digits, and
  then its earlier ones.
- A batch may take more than a byte for each value, but only when all its bytes tie, because exact
  odds (rule 3) come first. It then draws a whole byte at a time.
- A batch is refused for its first value that's out of range, and then draws no bits. Nor does an
  empty one. If the bits run out there's no partial batch. A batch promises nothing of its totals.
- A table whose rows differ in length is refused for the first row that differs from the top one.
  Otherwise it's refused for its first cell that's out of range, reading row by row. A refused table
  draws no bits.
- A table with no rows, with only empty rows or wholly on the grid comes back as it is, and draws no
  bits.
- The same table, grid and bits always give the same result. If the bits run out there's no partial
  table, and the same bytes followed by more give what the longer bytes would have given at first.
- Tables of 5,000 by 12, 12 by 5,000 and 200 by 200, with amounts of four decimals, each round to
  cents within ten seconds.
- 10,950 days of exact compound interest, at 0.01% a day or 4.25% a year, take under ten seconds to
  add up, or to round as a sequence, a list or a group. At 0.01%, a table of one column or one row
  takes under thirty. Reading a sequence's drift after each value adds little.
- A denominator or a divisor of 0 is the caller's mistake, and panics. `Fraction.parse` returns none
  for one, and for spaces and exponents such as "1e3".
- `Fraction.power` panics unless its base is positive.
