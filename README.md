# dither
Rounds exact values up or down at random to a grid, with no drift on average.
