import rangemap { Range, RangeMap }
import ./lockstep { build_both }
import ./samples { Pair, highest, lowest }

fn recording() -> RangeMap {
  var map = RangeMap()
  map.insert(Range(0, 10), Range(100, 110))
  map.insert(Range(20, 30), Range(90, 100), :reversed)
  map
}

test "a range comes back as pieces and gaps, cut to fit it" {
  map = recording()
  expect "{map.range_to_target(Range(5, 23))}"
    == "[5..10 -> 105..110, 10..20 unmapped, 20..23 -> 97..100 reversed]"
  expect "{map.range_to_source(Range(80, 120))}"
    == "[80..90 unmapped, 90..100 -> 20..30 reversed, 100..110 -> 0..10, 110..120 unmapped]"
}

expect "{recording().range_to_target(Range(12, 20))}" == "[12..20 unmapped]"
expect "{recording().range_to_target(Range(22, 23))}" == "[22..23 -> 97..98]"
expect recording().range_to_target(Range(5, 5)).is_empty()
expect recording().range_to_target(Range(15, 15)).is_empty()

test "the parts of the whole line add up to its length" {
  parts = recording().range_to_target(Range(Int.min_value(), Int.max_value()))
  expect parts.size == 5
  expect parts.sum(part => part.from().length()) == u64.max_value()
}

test "every range agrees with the model, in both directions" (pairs: List<Pair>) {
  (map, model) = build_both(pairs)
  inverse = model.inverse()
  for start in lowest..=highest {
    for end in start..=highest {
      expect map.range_to_target(Range(start, end)) == model.range_to_target(start, end)
      expect map.range_to_source(Range(start, end)) == inverse.range_to_target(start, end)
    }
  }
}

test "each piece of a translated range translates back to itself" (pairs: List<Pair>) {
  (map, _) = build_both(pairs)
  for part in map.range_to_target(Range(-3, 5)) {
    :mapped(piece) = part else continue
    expect map.range_to_source(piece.to) == [:mapped(piece.inverse())]
  }
}

test "pieces that touch come back with no gap between them, and joined ones come back whole" {
  var map = recording()
  map.insert(Range(10, 20), Range(110, 120))
  expect "{map.range_to_target(Range(0, 30))}" == "[0..20 -> 100..120, 20..30 -> 90..100 reversed]"
  expect "{map.range_to_source(Range(99, 111))}" == "[99..100 -> 20..21, 100..111 -> 0..11]"
}
