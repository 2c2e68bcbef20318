# Notes

## Open questions
- **May a sequence's value depend on its earlier results,** as interest on a rounded balance does?
  SPEC.md promises the right average and close totals, and then no method can give both. Round 1/2,
  and then half of that result, to whole numbers: to keep the total close, the second is always 0,
  though its value averages 1/4. We keep the total. `grid.round` keeps the average instead.
- **Must a sequence stay fast on any denominators?** We keep its drift exact, so the time grows with
  the square of the count of unrelated ones (README.md, Limits). Avoiding that would take a second,
  approximate arithmetic that falls back on this one.
- **Should there be limits on a tree's depth or a float grid's size?** SPEC.md gives none, so we
  refuse nothing, and an extreme one panics or hangs (README.md, Limits). Either could be an error.
- **Which totals does "coordinated" cover?** SPEC.md names running totals and subtotals. We keep the
  stronger promise that every run of consecutive values is within a step. That takes one random
  threshold for a whole sequence, so its values aren't independent: a row of halves alternates.
- **Do a grid's ends limit totals too?** We say no. They limit each value, and a total may pass them.

## Rules that must always hold
1. A value that's on the grid never changes.
2. Any other value becomes the grid value just below it or the one just above it.
3. Rounding doesn't drift: with fair bits, each value's average result is exactly that value, whether
   it's rounded alone, in a sequence or in a group. In a sequence, that's for a value that doesn't
   depend on the earlier results.
4. Along a sequence, the running total is always less than one step from the true one.
5. In nested groups, every subtotal and the grand total is less than one step from the true one.
6. A value beyond the grid is reported as out of range, and never clamped. No other value is.

## Other rules
- An even grid's ends have to be on its steps. Others are refused, and not moved inward.
- A float grid has one zero and no infinities, so anything past its largest value is out of range,
  however slightly. Its radix, digits and exponents are 32-bit numbers.
- A listed grid may repeat a value, and may have just one. It can't be empty.
- A list or a tree fails at its first value that's out of range, and the bits drawn so far stay used.
- A denominator or a divisor of 0 is the caller's mistake, and panics. `Fraction.parse` returns none
  for one, and for spaces and exponents such as "1e3".
- `Fraction.power` panics unless its base is positive.
