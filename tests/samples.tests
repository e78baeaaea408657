// The maps and edits that the tests of editing share.

import rangemap { Direction, Edit, EditError, Range, RangeMap }
import ./model { Length, Model, insert_into_both }

pub const top = Int.max_value()
pub const bottom = Int.min_value()

pub fn single(source: Range, target: Range) -> RangeMap {
  var map = RangeMap()
  map.insert(source, target)
  map
}

pub fn flat() -> RangeMap { single(Range(0, 100), Range(0, 100)) }

pub fn mixed() -> RangeMap {
  var map = single(Range(0, 10), Range(100, 110))
  map.insert(Range(20, 30), Range(110, 120), :reversed)
  map
}

pub fn near_the_end() -> RangeMap { single(Range(0, 10), Range(top - 15, top - 5)) }

// A generated position is close to zero or to an end of the line. So edits often split a piece,
// push one off the end, or are wider than an Int can count.
type Zone = low | middle | high
type Offset = Int where 0 <= it <= 8
pub data Spot { zone: Zone, offset: Offset }

pub fn Spot.position(self) -> Int {
  match @zone {
    :low => bottom + @offset
    :middle => @offset
    :high => top - @offset
  }
}

fn Spot.stretch(self, length: Length) -> Range {
  start = min(@position(), top - length)
  Range(start, start + length)
}

type Kind = clear | cut | open | move | reverse
type Extent = short(Length) | up_to(Spot)
pub data Sketch { kind: Kind, from: Spot, extent: Extent, to: Spot }

pub fn Sketch.to_edit(self) -> Edit {
  range = match @extent {
    :short(length) => @from.stretch(length)
    :up_to(end) =>
      Range(min(@from.position(), end.position()), max(@from.position(), end.position()))
  }

  match @kind {
    :clear => :clear(range)
    :cut => :cut(range)
    :open => :open(range)
    :move => :move(range, @to.position())
    :reverse => :reverse(range)
  }
}

pub data WidePair { source: Spot, target: Spot, length: Length, direction: Direction }

pub fn WidePair.insert_into(self, edit map: RangeMap, edit model: Model) {
  source = @source.stretch(@length)
  insert_into_both(edit map, edit model, source, @target.stretch(@length), @direction)
}

pub fn expect_same_pieces(map: RangeMap, model: Model) {
  expect map.pieces() == model.pieces()
  expect map.inverse().pieces() == model.inverse().pieces()
}

pub fn apply_to_both(edit map: RangeMap, edit model: Model, change: Edit) {
  var refusal: EditError? = none
  map.apply(change) catch e { refusal = e }
  expect refusal == model.apply(change)
  expect_same_pieces(map, model)
}
