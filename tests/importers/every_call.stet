// Uses each of the package's calls, and claims something that rests on what the package claims of
// it. A new call belongs here too. What it should print is in every_call.expected.

must only panic explicitly

import rangemap { Edit, Range, RangeMap, compose }

fn common_length(range: Range, start: Int, end: Int) -> u64? {
  claim if result is some(length) { 0 < length <= range.length() }

  both = try range.overlap(try Range.checked(start, end))
  both.length()
}

fn single(source: Range, target: Range) -> RangeMap {
  claim terminates
  claim if succeeds and source.has(0) { result.to_target(0) == target.start - source.start }

  var map = RangeMap()
  map.insert(source, target)
  map
}

fn there_and_back(map: RangeMap, position: Int) -> Int? {
  claim never panics
  claim result == if map.to_target(position) is none { none } else { position }

  map.inverse().to_target(try map.to_target(position))
}

fn first_source(map: RangeMap) -> Int? {
  claim never panics
  claim if result is some(source) { map.to_target(source) is not none }

  pieces = map.pieces()
  piece = try pieces.first()
  piece.inverse().translate(try piece.translate(piece.from.start))
}

fn parts_start_with_range(map: RangeMap, range: Range) -> Bool {
  claim never panics
  claim result

  if range.is_empty() { return true }
  map.range_to_target(range)[0].from().start == range.start
    and map.range_to_source(range)[0].from().start == range.start
}

fn chain_is_then(map: RangeMap, next: RangeMap) -> Bool {
  claim terminates
  claim result

  compose([map, next]) == map.then(next)
}

fn back_through(map: RangeMap, next: RangeMap, position: Int) -> Int? {
  claim terminates
  claim result == if next.to_source(position) is some(at) { map.to_source(at) } else { none }

  map.then(next).to_source(position)
}

fn edit_maps_nothing_new(edit map: RangeMap, change: Edit) {
  claim terminates
  claim every position: Int {
    if (old map).to_target(position) is none { map.to_target(position) is none }
  }

  map.apply(change)
}

fn list_is_its_own_map(map: RangeMap, changes: [Edit]) -> Bool {
  claim terminates
  claim succeeds and result

  var edited = copy map
  edited.apply_all(changes) catch _ { return true }
  edited == map.then(RangeMap.of_edits(changes))
}

fn bridge_twice(edit map: RangeMap, limit: Int) -> Size {
  claim terminates
  claim result == 0

  _ = map.bridge_gaps(limit)
  map.bridge_gaps(limit)
}

fn main() {
  var map = single(Range(0, 10), Range(5, 15))
  if common_length(Range(0, 10), 6, 20) is some(length) {
    Console.print("0..10 and 6..20 have {length} in common")
  }

  if there_and_back(map, 2) is some(source) { Console.print("2 goes there and back to {source}") }
  if first_source(map) is some(source) { Console.print("the first source is {source}") }
  if back_through(map, map, 13) is some(source) {
    Console.print("13 goes back through the map twice to {source}")
  }

  Console.print("parts start with their range: {parts_start_with_range(map, Range(3, 12))}")
  Console.print("a chain of two is `then`: {chain_is_then(map, map)}")
  Console.print("a list is its own map: {list_is_its_own_map(map, [:cut(Range(7, 9))])}")
  edit_maps_nothing_new(edit map, :clear(Range(7, 9)))
  Console.print("a second bridging closes {bridge_twice(edit map, 2)} gaps")
  Console.print("cleared and bridged: {map}")
}
