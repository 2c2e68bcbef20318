// Rounds exact values up or down at random to a grid, with no drift on average.
//
//     var rng = random.new(seed)
//     cents = EvenGrid(Fraction(1, 100))
//     price = cents.round(Fraction(10, 3), edit rng)  // 3.34 a third of the time, and otherwise 3.33
//     shares = Sequence.round_all(cents, List.filled(3, Fraction(10, 3)), edit rng)  // 10.00 in all
//
// Import `Grid` along with the kind of grid that you use, since `round`, `round_batch` and
// `neighbors` belong to it.

pub module

import ./src/bad_grid
import ./src/bits
import ./src/even
import ./src/floating
import ./src/fraction
import ./src/grid
import ./src/listed
import ./src/neighbors
import ./src/nested
import ./src/ratio
import ./src/sequence
import ./src/tables

pub type Fraction = fraction.Fraction

// Rounding one value, or a batch of them that each have their own byte.
pub trait Grid = grid.Grid
pub type EvenGrid = even.EvenGrid
pub type FloatGrid = floating.FloatGrid
pub type ListedGrid = listed.ListedGrid
pub type Neighbors = neighbors.Neighbors

// Rounding many values on an even grid, with their totals kept close.
pub type Sequence = sequence.Sequence
pub type Nested = nested.Nested
pub type Table = tables.Table

// Random bits. A `random.Rng` is a BitSource too.
pub trait BitSource = bits.BitSource
pub type ByteBits = bits.ByteBits

// Failures.
pub type OutOfRange = grid.OutOfRange
pub type BadGrid = bad_grid.BadGrid
pub type UnevenRow = tables.UnevenRow
pub type OutOfBits = bits.OutOfBits

// The numbers that the package's claims are written in.
pub type Ratio = ratio.Ratio
