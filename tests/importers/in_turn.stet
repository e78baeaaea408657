// Has a claim that follows from the package's claim about composing.

import rangemap { Range, RangeMap }

fn through(map: RangeMap, next: RangeMap, position: Int) -> Int? {
  claim result == if map.to_target(position) is some(at) { next.to_target(at) } else { none }

  map.then(next).to_target(position)
}

fn main() {
  var map = RangeMap()
  map.insert(Range(0, 10), Range(5, 15))
  if through(map, map, 3) is some(target) { Console.print("{target}") }
}
