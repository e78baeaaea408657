// Edits and bridges a map, in a program whose only claim isn't about it.

import rangemap { Edit, Range, RangeMap }

fn same(x: Int) -> Int {
  claim result == x

  x
}

fn main() {
  var map = RangeMap()
  map.insert(Range(same(0), 10), Range(5, 15))
  map.apply(:cut(Range(7, 9)))
  Console.print("{map}")

  changes: List<Edit> = [:clear(Range(9, 10)), :open(Range(0, 5))]
  map.apply_all(changes)
  Console.print("{map}")
  if RangeMap.of_edits(changes).to_target(8) is some(target) { Console.print("{target}") }

  bridged = map.bridge_gaps(1)
  Console.print("{bridged}: {map}")
  if map.inverse().to_target(14) is some(source) { Console.print("{source}") }
}
