# Reviews

## 2027-01-07, at a7b77cf
**No bug found.**

### What was tried
All of it ran from a separate project that imports the package.
- 331,000 calls were checked against exact fractions in Python, and none differed:
  - batches on all three kinds of grid, with many tied bytes and too few bytes, for their results,
    refusals and count of bits;
  - lists, trees, sequences that are fed a byte at a time, and every promised total of 8,000 tables;
  - every positive gap of binary16 and bfloat16 or its negative, and binary64's subnormals and ends;
  - arithmetic around 2^63, conversions to and from floats and decimals, and odd text for `parse`.
- Averages were right for two batches over all 65,536 pairs of bytes, and for 12 tables that were
  each rounded 10,000 times.
- Tables of seven patterns, from 1 by 60,000 to 400 by 400, took 1.1 s at most. Batches of 200,000
  whose bytes were all 0 or all 255, and float grids with the widest exponents, took under a second.
- README.md's three examples print what they say.

### For the owner to decide
README.md or NOTES.md names each of these gaps, so they aren't counted as bugs.
1. **A very small batch can take an extra byte, and so move the results of later calls.** This is
   NOTES.md's open question. The ticket asks for a byte a value, and SPEC.md for an exact average.
   - On whole numbers, with the bytes 85, 0 and 255, the batches [1/2] and then [1/2] give [1] and
     [1]. Change the first to [1/3], and it takes two bytes, so the second becomes [0].
   - With just the byte 85, [1/2] succeeds and [1/3] runs out of bits.
   - Someone who rounds readings as they arrive would meet this. I rounded 1,000 weights to bfloat16
     in batches of one, and changed the first. That moved other results in 11 of 1,000 trials, and
     once it moved 342. In 983 trials, 1,000 bytes weren't enough. In batches of two, nothing else
     moved, but 17 trials needed more bytes. In batches of four, neither happened.
2. **In a sequence, a value that depends on earlier results is biased, with no warning.** Round 1/2
   and then half of that result, to whole numbers. The second is always 0, though its value averages
   1/4. Interest on a rounded balance is such a value. NOTES.md has this as a settled rule.
3. **Some input is slow or panics, which matters if it comes from outside.** A table of 5,000 by 12
   ratios of six-digit numbers takes 12 s. A batch of 20,000 thirds whose bytes are all 85 takes
   15 s. A tree that's 300,000 deep panics, while one that's 100,000 deep works.
