// A one-to-one map between stretches of two number lines, which are called the source and the
// target.

pub module

import ./piece
import ./range

pub type Range = range.Range
pub type Direction = piece.Direction
pub type Piece = piece.Piece
