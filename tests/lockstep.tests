// Helpers that make the same calls on a map and on its model, and expect the two to agree.

import rangemap { Direction, Edit, EditError, InsertError, Range, RangeMap }
import ./model { Model }
import ./samples { Length, Pair, Sketch, WidePair, highest, lowest, top }

// Compares every answer on the short lines that a Pair can reach.
pub fn expect_same_answers(map: RangeMap, model: Model) {
  everything = Range(lowest, highest)
  expect map.pieces() == model.pieces()
  expect map.range_to_source(everything) == model.inverse().range_to_target(lowest, highest)
  for position in lowest..=highest {
    expect map.to_target(position) == model.to_target(position)
    expect map.to_source(position) == model.to_source(position)
  }
}

// Compares the pieces from both sides, wherever on the line they are.
pub fn expect_same_pieces(map: RangeMap, model: Model) {
  expect map.pieces() == model.pieces()
  expect map.inverse().pieces() == model.inverse().pieces()
}

// Inserts into both a map and its model. If either refuses, the other has to give the same reason.
pub fn insert_into_both(
  edit map: RangeMap,
  edit model: Model,
  source: Range,
  target: Range,
  direction: Direction,
) {
  var refusal: InsertError? = none
  map.insert(source, target, direction) catch e { refusal = e }
  expect refusal == model.insert(source, target, direction)
}

pub fn insert_wide_into_both(edit map: RangeMap, edit model: Model, pair: WidePair) {
  source = pair.source.stretch(pair.length)
  insert_into_both(edit map, edit model, source, pair.target.stretch(pair.length), pair.direction)
}

pub fn build_both(pairs: [Pair]) -> (RangeMap, Model) {
  var map = RangeMap(), model = Model {}
  for pair in pairs {
    source = Range(pair.source, pair.source + pair.length)
    target = Range(pair.target, pair.target + pair.length)
    insert_into_both(edit map, edit model, source, target, pair.direction)
  }

  (map, model)
}

pub fn apply_to_both(edit map: RangeMap, edit model: Model, change: Edit) {
  var refusal: EditError? = none
  map.apply(change) catch e { refusal = e }
  expect refusal == model.apply(change)
  expect_same_pieces(map, model)
}

pub fn bridge_both(edit map: RangeMap, edit model: Model, limit: Int) {
  expect map.bridge_gaps(limit) == model.bridge_gaps(limit)
  expect_same_pieces(map, model)

  var again = copy map
  expect again.bridge_gaps(limit) == 0
  expect again == map
}

// A nick clears one target of a pair, so that there's often a gap to bridge.
pub type Step = insert(WidePair) | nick(WidePair) | apply(Sketch) | bridge(Length)

// Takes the steps in an empty map and an empty model.
pub fn run_on_both(steps: [Step]) {
  var map = RangeMap(), model = Model {}
  for step in steps {
    match step {
      :insert(pair) => insert_wide_into_both(edit map, edit model, pair)
      :nick(pair) => {
        insert_wide_into_both(edit map, edit model, pair)
        second = min(pair.target.position(), top - 3) + 1
        apply_to_both(edit map, edit model, :clear(Range(second, second + 1)))
      }
      :apply(sketch) => apply_to_both(edit map, edit model, sketch.to_edit())
      :bridge(limit) => bridge_both(edit map, edit model, limit)
    }
  }
}
