// Composes a chain of maps, in a program whose only claim isn't about them.

import rangemap { Range, RangeMap, compose }

fn same(x: Int) -> Int {
  claim result == x

  x
}

fn main() {
  var map = RangeMap()
  map.insert(Range(same(0), 10), Range(5, 15))
  Console.print("{compose([map, map])}")
}
