# Notes

## Rules that must always hold
These apply to every way of rounding, and a table's cell counts as a value.

1. A value that's on the grid never changes. Any other becomes the grid value just below it or the
   one just above it.
2. Rounding doesn't drift: with fair bits, each value's average result is exactly that value. In a
   sequence, that's for a value that doesn't depend on the earlier results.
3. A total is the sum of its values, and each of these is less than one step from the true one, all
   at once and for any bits:
   - a sequence's running total, and the total of every run of consecutive values in a list;
   - every subtotal of nested groups, and their grand total;
   - a table's running totals along each row from the left and down each column from the top, and
     the total of its first so many whole rows or whole columns, and so its grand total.
4. A value beyond the grid is reported as out of range, and never clamped. No other value is, and
   nor is any total.
5. With the same bits, changing one value of a batch never changes another value's result.

## Other rules
- A grid is refused for its first fault. An even grid's are a step that isn't positive, an end
  between two steps, and having no values. A float grid's are its radix, having no values, too many
  digits, and exponents that are all too high or all too low.
- A float grid's radix, digits and exponents are 32-bit numbers.
- When a list or a tree is refused, the bits that it has drawn so far stay used.
- Running out of bits is reported as "the random bits ran out, and starting over with new ones would
  bias the result". There's no partial table.
- An empty batch, and a table with no rows or only empty ones, come back as they are and draw no
  bits.
- A million levels of groups are rounded or totaled within ten seconds.
- Reading a sequence's drift after each value adds little time, even with long decimals.
- A denominator or a divisor of 0 is the caller's mistake, and panics, as does `Fraction.power`
  unless its base is positive.
- `Fraction.parse` returns none for a denominator of 0, and for spaces and exponents such as "1e3".
