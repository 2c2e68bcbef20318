# Reviews

## 2027-01-07, at a7b77cf
**No bug found.**

### What was tried
All of it ran from a separate project that imports the package.
- 331,000 calls were checked against exact fractions in Python, and none differed:
  - batches on all three kinds of grid, with many tied bytes and too few bytes, for their results,
    refusals and count of bits;
  - lists, trees, sequences that are fed a byte at a time, and every promised total of 8,000 tables;
  - every positive gap of binary16 and bfloat16 or its negative, and binary64's subnormals and ends;
  - arithmetic around 2^63, conversions to and from floats and decimals, and odd text for `parse`.
- Averages were right for two batches over all 65,536 pairs of bytes, and for 12 tables that were
  each rounded 10,000 times.
- Tables of seven patterns, from 1 by 60,000 to 400 by 400, took 1.1 s at most. Batches of 200,000
  whose bytes were all 0 or all 255, and float grids with the widest exponents, took under a second.
- README.md's three examples print what they say.

### For the owner to decide
README.md or NOTES.md names each of these gaps, so they aren't counted as bugs.
1. **A very small batch can take an extra byte, and so move the results of later calls.** This is
   NOTES.md's open question. The ticket asks for a byte a value, and SPEC.md for an exact average.
   - On whole numbers, with the bytes 85, 0 and 255, the batches [1/2] and then [1/2] give [1] and
     [1]. Change the first to [1/3], and it takes two bytes, so the second becomes [0].
   - With just the byte 85, [1/2] succeeds and [1/3] runs out of bits.
   - Someone who rounds readings as they arrive would meet this. I rounded 1,000 weights to bfloat16
     in batches of one, and changed the first. That moved other results in 11 of 1,000 trials, and
     once it moved 342. In 983 trials, 1,000 bytes weren't enough. In batches of two, nothing else
     moved, but 17 trials needed more bytes. In batches of four, neither happened.
2. **In a sequence, a value that depends on earlier results is biased, with no warning.** Round 1/2
   and then half of that result, to whole numbers. The second is always 0, though its value averages
   1/4. Interest on a rounded balance is such a value. NOTES.md has this as a settled rule.
3. **Some input is slow or panics, which matters if it comes from outside.** A table of 5,000 by 12
   ratios of six-digit numbers takes 12 s. A batch of 20,000 thirds whose bytes are all 85 takes
   15 s. A tree that's 300,000 deep panics, while one that's 100,000 deep works.

## 2027-01-07, at 5c66f2a
**One bug, of speed. No wrong result was found.**

### The bug: long decimals take minutes in a list, a tree or a table
**Input.** Each day's exact interest on 1,000.00, compounded at 0.01% a day for 30 years, and
rounded to cents. No value depends on a rounded result, and each denominator divides the next.

```stet
var rng = random.new(1)
cents = EvenGrid(Fraction(1, 100))
var interest = Fraction(1, 10), values = List<Fraction>()
for _ in 0..10_950 {
  values.push(interest)
  interest = interest.mul(Fraction(10_001, 10_000))
}

paid = Sequence.round_all(cents, values, edit rng)
```

**The right answer** is the same results in a few seconds. The last value has 43,797 decimal places,
but README.md's Limits says that decimals "stay fast", and none of its limits covers this input.
Seconds would do: a batch of these values takes 1 s, and so did a few lines of Python that round
them exactly, with the running total within a cent.

**What it did,** in an optimized build. The totals were right.

| Call | 3,650 days | 10,950 days |
|-|-|-|
| `cents.round_batch(values, edit rng)`, to compare | 0.1 s | 1 s |
| `Sequence.round_all(cents, values, edit rng)` | 2 s | 44 to 57 s |
| `Nested.group_of(values).round(cents, edit rng)` | not timed | 48 s |
| `Table(values.map(value => [value])).round(cents, edit rng)` | 7 s | 148 s |

At 4.25% a year over 365 days, the list of 10,950 took 91 s.

### What else was tried
All of it ran from separate projects that import the package, and was checked in Python.
- 250,000 calls of all kinds but tables, in runs of ten that share one `ByteBits`, agreed on
  results, refusals and bits used. So batches began in the middle of a byte, and calls carried on
  after a failure. The float grids had radixes 2, 3, 7, 10, 16, 60 and 2^31 - 1.
- 3,000 sequences gave a list's results from a source that fails half the time and then recovers.
- 2,500 tables went through `Table.round` with every string of up to 20 bits. No cell went either
  way more often than its exact odds, and every outcome kept its totals.
- 40,000 pairs of fractions, with thousands of digits and awkward patterns of bits, gave the right
  arithmetic, lowest terms, text and floats, including halfway cases at both ends of binary64.
- Tables of 11 patterns in the three promised sizes kept their totals and took under 0.4 s, with
  random bytes, all 0 and all 255. At 700 by 700, 14 patterns took under 5 s each.
- Listed grids of 300,000 points in four orders, decimal128 and binary256 were all quick. The first
  results from 300,000 consecutive seeds showed no bias.
- A program that imports the package passes `stet release`.

### For the owner to decide
These add to the last review's list. README.md names each, so they aren't counted as bugs.
1. **Amounts that take turns in one list can all go the same way.** Two people are each owed half a
   cent 500 times, in alternate entries. One always gets 5.00 and the other nothing, though each is
   owed 2.50. A table with a column for each person avoids that.
2. **Retrying with new bytes after `OutOfBits` loses tiny updates.** Round 1/1000 to a whole number
   with one byte. 255 bytes give 0 and the other runs out, so such a retry never goes up.
3. **A float grid with a huge count of digits hangs.** `FloatGrid(10, 2_000_000_000, -5, 5)` is
   accepted, and hadn't rounded 1 after a minute. That matters if the format comes from outside.
