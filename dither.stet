// Rounds exact values up or down at random to a grid, with no drift on average.

pub module

import ./src/bits
import ./src/even
import ./src/floating
import ./src/fraction
import ./src/grid
import ./src/listed
import ./src/nested
import ./src/ratio
import ./src/sequence

pub type Fraction = fraction.Fraction

pub trait Grid = grid.Grid
pub type EvenGrid = even.EvenGrid
pub type FloatGrid = floating.FloatGrid
pub type ListedGrid = listed.ListedGrid
pub type Neighbors = grid.Neighbors
pub type OutOfRange = grid.OutOfRange
pub type BadGrid = grid.BadGrid

pub type Sequence = sequence.Sequence
pub type Nested = nested.Nested

pub trait BitSource = bits.BitSource
pub type ByteBits = bits.ByteBits
pub type OutOfBits = bits.OutOfBits

// The numbers that the package's claims are written in.
pub type Ratio = ratio.Ratio
