import rangemap { InsertError, Range, RangeMap }
import ./model { Pair, build, expect_same }

fn two_pieces() -> RangeMap {
  var map = RangeMap()
  map.insert(Range(20, 25), Range(0, 5), :reversed)
  map.insert(Range(0, 10), Range(100, 110))
  map
}

test "a position translates in both directions" {
  map = two_pieces()
  expect map.to_target(3) == 103 and map.to_source(103) == 3
  expect map.to_target(20) == 4 and map.to_source(4) == 20
  expect map.to_target(10) is none and map.to_source(5) is none
}

test "pieces are listed in source order" {
  expect "{two_pieces().pieces()}" == "[0..10 -> 100..110, 20..25 -> 0..5 reversed]"
}

test "a refused insert says why, and changes nothing" {
  var map = two_pieces()
  expect map.insert(Range(30, 33), Range(30, 34)) fails :unequal_lengths
  expect map.insert(Range(30, 30), Range(30, 31)) fails :unequal_lengths
  expect map.insert(Range(8, 22), Range(50, 64)) fails :source_taken(Range { start: 8, end: 10 })
  expect map.insert(Range(30, 50), Range(95, 115)) fails :target_taken(Range {
    start: 100,
    end: 110,
  })

  expect map.insert(Range(0, 10), Range(100, 110)) fails :source_taken(Range { start: 0, end: 10 })
  expect map.pieces() == two_pieces().pieces()
  expect map.to_target(30) is none and map.to_source(50) is none
}

expect "{InsertError.unequal_lengths}" == "the source and target ranges differ in length"
expect "{InsertError.source_taken(Range(8, 10))}" == "source positions 8..10 are already mapped"
expect "{InsertError.target_taken(Range(8, 10))}" == "target positions 8..10 are already mapped"

test "empty ranges map nothing, even in the middle of a piece" {
  var map = two_pieces()
  map.insert(Range(5, 5), Range(2, 2))
  expect map.pieces() == two_pieces().pieces()
}

test "a stretch can move from one end of the line to the other" {
  low = Int.min_value()
  high = Int.max_value()
  var map = RangeMap()
  map.insert(Range(low, low + 2), Range(high - 2, high))
  map.insert(Range(high - 2, high), Range(low, low + 2), :reversed)
  expect map.to_target(low) == high - 2 and map.to_source(high - 1) == low + 1
  expect map.to_target(high - 1) == low and map.to_source(low + 1) == high - 2
  expect map.to_target(high) is none and map.to_source(high) is none
}

test "inserts, pieces and positions agree with the model" (pairs: List<Pair>) {
  (map, model) = build(pairs)
  expect_same(map, model)
}
