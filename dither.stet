// Rounds exact values up or down at random to a grid, with no drift on average.

pub module

import ./src/fraction
import ./src/ratio

pub type Fraction = fraction.Fraction

// The numbers that the package's claims are written in.
pub type Ratio = ratio.Ratio
