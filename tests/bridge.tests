import rangemap { Range, RangeMap, compose }
import ./lockstep { Step, bridge_both, insert_into_both, run_on_both }
import ./model { Model }
import ./samples { bottom, flat, single, top }

fn broken() -> RangeMap {
  var map = single(Range(0, 10), Range(100, 110))
  map.insert(Range(12, 20), Range(112, 120))
  map
}

fn expect_no_bridge(map: RangeMap, limit: Int) {
  var bridged = copy map
  expect bridged.bridge_gaps(limit) == 0
  expect bridged == map
}

test "a gap is bridged if it's no longer than the limit" {
  var map = broken()
  expect map.bridge_gaps(2) == 1
  expect "{map}" == "[0..20 -> 100..120]"
  expect map.to_source(111) == 11
  expect_no_bridge(broken(), each(1, 0, -1, bottom))
}

test "a gap between reversed pieces is bridged in reverse" {
  var map = RangeMap()
  map.insert(Range(0, 10), Range(110, 120), :reversed)
  map.insert(Range(13, 20), Range(100, 107), :reversed)
  expect map.bridge_gaps(3) == 1
  expect "{map}" == "[0..20 -> 100..120 reversed]"
  expect map.to_target(10) == 109
}

test "bridging an inverse leaves the original's gap, which a chain of the two still has" {
  var map = RangeMap()
  map.insert(Range(0, 4), Range(16, 20), :reversed)
  map.insert(Range(6, 10), Range(10, 14), :reversed)
  var inverse = map.inverse()
  expect inverse.bridge_gaps(2) == 1
  expect "{inverse}" == "[10..20 -> 0..10 reversed]"
  expect "{map}" == "[0..4 -> 16..20 reversed, 6..10 -> 10..14 reversed]"
  expect "{compose([map, inverse])}" == "[0..4 -> 0..4, 6..10 -> 6..10]"

  blocked = compose([map, RangeMap(), inverse])
  expect "{blocked}" == "[]"
  expect "{blocked.range_to_target(Range(0, 10))}" == "[0..10 unmapped]"
}

test "an empty map has nothing to bridge" { expect_no_bridge(RangeMap(), 100) }

test "neighbors that aren't in line aren't bridged" {
  var map = single(Range(0, 10), Range(0, 10))
  match each(0..3) {
    0 => map.insert(Range(12, 20), Range(10, 18))
    1 => map.insert(Range(12, 20), Range(13, 21))
    else => map.insert(Range(12, 20), Range(12, 20), :reversed)
  }

  expect_no_bridge(map, 100)
}

test "a single position is in line with a neighbor that runs either way" {
  var map = single(Range(0, 1), Range(9, 10))
  map.insert(Range(3, 4), Range(6, 7))
  map.insert(Range(5, 8), Range(2, 5), :reversed)

  var both = copy map
  expect both.bridge_gaps(2) == 2
  expect "{both}" == "[0..8 -> 2..10 reversed]"
  expect map.bridge_gaps(1) == 1
  expect "{map}" == "[0..1 -> 9..10, 3..8 -> 2..7 reversed]"
}

test "short clears are undone, except at the end, and a second call finds nothing" {
  var map = flat()
  map.apply_all([
    :clear(Range(10, 13)),
    :clear(Range(40, 50)),
    :clear(Range(60, 61)),
    :clear(Range(98, 100)),
  ])

  expect map.bridge_gaps(3) == 2
  expect "{map}" == "[0..40 -> 0..40, 50..98 -> 50..98]"
  expect_no_bridge(map, 3)
}

test "a replacement is bridged like any other gap" {
  var map = flat()
  map.apply_all([:cut(Range(40, 45)), :open(Range(40, 45))])
  expect "{map}" == "[0..40 -> 0..40, 45..100 -> 45..100]"
  expect_no_bridge(map, 4)
  expect map.bridge_gaps(5) == 1
  expect "{map}" == "[0..100 -> 0..100]"
}

// Returns a map of just the first and last positions of a range.
fn ends_of(line: Range, is_reversed: Bool) -> RangeMap {
  first = Range(line.start, line.start + 1)
  last = Range(line.end - 1, line.end)
  var map = single(first, if is_reversed { last } else { first })
  map.insert(last, if is_reversed { first } else { last })
  map
}

test "a gap can be as long as the largest limit, and no longer" {
  is_reversed = each(false, true)
  line = Range(each(0, -2), top)
  var map = ends_of(line, is_reversed), whole = RangeMap()
  whole.insert(line, line, if is_reversed { :reversed } else { :forward })
  expect map.bridge_gaps(top) == 1
  expect map == whole
  expect_no_bridge(ends_of(Range(each(-3, bottom), top), is_reversed), top)
}

test "a gap stays open if one of its targets is taken, and the others are still bridged" {
  var map = broken()
  taken = each(110, 111)
  map.insert(Range(50, 51), Range(taken, taken + 1))
  expect_no_bridge(map, 100)

  map.insert(Range(21, 30), Range(121, 130))
  expect map.bridge_gaps(100) == 1
  expect "{map}" == "[0..10 -> 100..110, 12..30 -> 112..130, 50..51 -> {taken}..{taken + 1}]"
  expect map.to_source(taken) == 50
}

test "a gap is bridged once its taken target has been cleared" {
  var map = broken()
  map.insert(Range(50, 51), Range(111, 112))
  expect map.bridge_gaps(2) == 0
  map.apply(:clear(Range(111, 112)))
  expect map.bridge_gaps(2) == 1
  expect "{map}" == "[0..20 -> 100..120]"
}

test "a single position that's in line both ways is only bridged across its shorter gap" {
  // The far side of the shorter gap lies among the targets that the longer one would need.
  var early = single(Range(0, 1), Range(1, 2))
  early.insert(Range(2, 3), Range(3, 4))
  early.insert(Range(5, 6), Range(0, 1))
  expect early.bridge_gaps(2) == 1
  expect "{early}" == "[0..3 -> 1..4, 5..6 -> 0..1]"

  var late = single(Range(0, 1), Range(0, 1))
  late.insert(Range(3, 4), Range(3, 4))
  late.insert(Range(5, 6), Range(1, 2))
  expect late.bridge_gaps(2) == 1
  expect "{late}" == "[0..1 -> 0..1, 3..6 -> 1..4 reversed]"
}

const width = 6

// Tries each way of mapping the sources from the given one on, or of leaving them out.
fn bridge_every_map(map: RangeMap, model: Model, source: Int, limit: Int) {
  if source == width {
    var bridged = copy map, expected = copy model
    bridge_both(edit bridged, edit expected, limit)
    return
  }

  bridge_every_map(map, model, source + 1, limit)
  for target in 0..width {
    if model.to_source(target) is not none { continue }
    var larger = copy map, expected = copy model
    from = Range(source, source + 1)
    insert_into_both(edit larger, edit expected, from, Range(target, target + 1), :forward)
    bridge_every_map(larger, expected, source + 1, limit)
  }
}

test "every map of six positions is bridged as the model is" {
  bridge_every_map(RangeMap(), Model {}, 0, each(0..width - 1))
}

test "bridging among edits and inserts anywhere on the line agrees with the model" (
  steps: List<Step>,
) {
  run_on_both(steps)
}
