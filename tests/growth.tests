// These tests are large enough that a call whose work grew with the square of its input would run
// past a test's limit. So don't shrink them, or raise their limit, to get such a call through.

import rangemap { Range, RangeMap, compose }

test "a recording's 20,000 cuts compose into one map" {
  cuts = 20_000
  var chain = List<RangeMap>()
  for cut in 0..cuts {
    // Each cut drops the next odd frame of the original.
    length = 2 * cuts - cut
    var map = RangeMap()
    map.insert(Range(0, cut + 1), Range(0, cut + 1))
    map.insert(Range(cut + 2, length), Range(cut + 1, length - 1))
    chain.push(map)
  }

  composed = compose(chain)
  expect composed.pieces().size == cuts
  for frame in 0..cuts {
    expect composed.to_target(2 * frame) == frame and composed.to_target(2 * frame + 1) is none
  }
}
