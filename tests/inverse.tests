import rangemap { Range, RangeMap }
import ./lockstep { build_both, expect_same_answers }
import ./samples { Pair }

test "the inverse swaps the two sides, and is a map of its own" {
  var map = RangeMap()
  map.insert(Range(0, 2), Range(20, 22))
  map.insert(Range(5, 8), Range(10, 13), :reversed)
  var inverse = map.inverse()
  inverse.insert(Range(22, 24), Range(2, 4))
  expect "{inverse}" == "[10..13 -> 5..8 reversed, 20..24 -> 0..4]"
  expect "{map}" == "[0..2 -> 20..22, 5..8 -> 10..13 reversed]"
}

test "the inverse agrees with the model, and inverts back" (pairs: List<Pair>) {
  (map, model) = build_both(pairs)
  expect_same_answers(map.inverse(), model.inverse())
  expect map.inverse().inverse() == map
}
