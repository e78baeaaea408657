// The inputs that the tests share: a few fixed maps, and types from which inserts and edits are
// generated.

import rangemap { Direction, Edit, Range, RangeMap }

pub const top = Int.max_value()
pub const bottom = Int.min_value()

// Returns a map of one piece.
pub fn single(source: Range, target: Range, direction: Direction = :forward) -> RangeMap {
  var map = RangeMap()
  map.insert(source, target, direction)
  map
}

pub fn flat() -> RangeMap { single(Range(0, 100), Range(0, 100)) }

pub fn mixed() -> RangeMap {
  var map = single(Range(0, 10), Range(100, 110))
  map.insert(Range(20, 30), Range(110, 120), :reversed)
  map
}

pub fn near_the_end() -> RangeMap { single(Range(0, 10), Range(top - 15, top - 5)) }

// The lines are short, so that generated pairs often touch or overlap.
pub type Start = Int where -6 <= it <= 6
pub type Length = Int where 0 <= it <= 4
pub data Pair { source: Start, target: Start, length: Length, direction: Direction }

// These are just outside what a Pair can reach.
pub const lowest = -7
pub const highest = 11

// A Spot is close to zero or to an end of the line. So generated edits often split a piece, push
// one off the end, or are wider than an Int can count.
type Zone = low | middle | high
type Offset = Int where 0 <= it <= 8
pub data Spot { zone: Zone, offset: Offset }

pub fn Spot.position(self) -> Int {
  match @zone {
    :low => bottom + @offset
    :middle => @offset
    :high => top - @offset
  }
}

pub fn Spot.stretch(self, length: Length) -> Range {
  start = min(@position(), top - length)
  Range(start, start + length)
}

type Kind = clear | cut | open | move | reverse
type Extent = short(Length) | up_to(Spot)
pub data Sketch { kind: Kind, from: Spot, extent: Extent, to: Spot }

pub fn Sketch.to_edit(self) -> Edit {
  range = match @extent {
    :short(length) => @from.stretch(length)
    :up_to(end) =>
      Range(min(@from.position(), end.position()), max(@from.position(), end.position()))
  }

  match @kind {
    :clear => :clear(range)
    :cut => :cut(range)
    :open => :open(range)
    :move => :move(range, @to.position())
    :reverse => :reverse(range)
  }
}

pub data WidePair { source: Spot, target: Spot, length: Length, direction: Direction }
