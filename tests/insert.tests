import rangemap { Direction, InsertError, Range, RangeMap }
import ./lockstep { build_both, expect_same_answers, insert_into_both }
import ./samples { Pair }

fn two_pieces() -> RangeMap {
  var map = RangeMap()
  map.insert(Range(20, 25), Range(0, 5), :reversed)
  map.insert(Range(0, 10), Range(100, 110))
  map
}

test "a position translates in both directions" {
  map = two_pieces()
  expect map.to_target(3) == 103 and map.to_source(103) == 3
  expect map.to_target(20) == 4 and map.to_source(4) == 20
  expect map.to_target(10) is none and map.to_source(5) is none
}

test "pieces are listed in source order" {
  expect "{two_pieces().pieces()}" == "[0..10 -> 100..110, 20..25 -> 0..5 reversed]"
}

test "a refused insert says why, and changes nothing" {
  var map = two_pieces()
  expect map.insert(Range(30, 33), Range(30, 34)) fails :unequal_lengths
  expect map.insert(Range(30, 30), Range(30, 31)) fails :unequal_lengths
  expect map.insert(Range(8, 22), Range(50, 64)) fails :source_taken(Range { start: 8, end: 10 })
  expect map.insert(Range(30, 50), Range(95, 115)) fails :target_taken(Range {
    start: 100,
    end: 110,
  })

  expect map.insert(Range(0, 10), Range(100, 110)) fails :source_taken(Range { start: 0, end: 10 })
  expect map.pieces() == two_pieces().pieces()
  expect map.to_target(30) is none and map.to_source(50) is none
}

test "an insert with several faults reports the lengths, then the source, then the target" {
  var map = two_pieces()
  expect map.insert(Range(0, 3), Range(50, 54)) fails :unequal_lengths
  expect map.insert(Range(50, 54), Range(0, 3)) fails :unequal_lengths
  expect map.insert(Range(0, 3), Range(1, 5)) fails :unequal_lengths
  expect map.insert(Range(0, 3), Range(1, 4)) fails :source_taken(Range { start: 0, end: 3 })
  expect map.insert(Range(50, 53), Range(1, 4)) fails :target_taken(Range { start: 1, end: 4 })
}

test "a taken range runs across a join, and stops where another piece begins" {
  var map = RangeMap()
  map.insert(Range(0, 2), Range(14, 16), :reversed)
  map.insert(Range(2, 4), Range(12, 14), :reversed)
  map.insert(Range(4, 6), Range(16, 18))
  expect map.insert(Range(1, 6), Range(51, 56)) fails :source_taken(Range { start: 1, end: 4 })
  expect map.insert(Range(50, 60), Range(10, 20)) fails :target_taken(Range { start: 12, end: 16 })
}

test "lengths are compared exactly, even beyond what an Int can count" {
  line = Range(Int.min_value(), Int.max_value())
  var map = RangeMap()
  expect map.insert(line, Range(line.start + 1, line.end)) fails :unequal_lengths
  expect map.insert(line, line) succeeds
}

expect "{InsertError.unequal_lengths}" == "the source and target ranges differ in length"
expect "{InsertError.source_taken(Range(8, 10))}" == "source positions 8..10 are already mapped"
expect "{InsertError.target_taken(Range(8, 10))}" == "target positions 8..10 are already mapped"

test "empty ranges map nothing, even in the middle of a piece" {
  var map = two_pieces()
  map.insert(Range(5, 5), Range(2, 2))
  expect map.pieces() == two_pieces().pieces()
}

test "a stretch can move from one end of the line to the other" {
  low = Int.min_value()
  high = Int.max_value()
  var map = RangeMap()
  map.insert(Range(low, low + 2), Range(high - 2, high))
  map.insert(Range(high - 2, high), Range(low, low + 2), :reversed)
  expect map.to_target(low) == high - 2 and map.to_source(high - 1) == low + 1
  expect map.to_target(high - 1) == low and map.to_source(low + 1) == high - 2
  expect map.to_target(high) is none and map.to_source(high) is none
}

test "inserts, pieces and positions agree with the model" (pairs: List<Pair>) {
  (map, model) = build_both(pairs)
  expect_same_answers(map, model)
}

test "any two ranges are inserted or refused as the model says" {
  // Each side has pieces that touch, a gap between pieces, and room at both ends.
  (crowded_map, crowded_model) = build_both([
    Pair { source: -2, target: 0, length: 2, direction: :forward },
    Pair { source: 0, target: -2, length: 1, direction: :forward },
    Pair { source: 2, target: 2, length: 2, direction: :reversed },
  ])

  var ranges = List<Range>()
  for start in -4..=6 {
    for end in start..=6 { ranges.push(Range(start, end)) }
  }

  direction = each(Direction.all)
  for source in ranges {
    for target in ranges {
      var map = copy crowded_map, model = copy crowded_model
      insert_into_both(edit map, edit model, source, target, direction)
      expect_same_answers(map, model)
    }
  }
}
