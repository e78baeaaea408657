import rangemap { Range, RangeMap }
import ./lockstep { build_both }
import ./samples { Pair }

test "maps are equal when they give the same answers" (left: List<Pair>, right: List<Pair>) {
  (left_map, left_model) = build_both(left)
  (right_map, right_model) = build_both(right)
  expect (left_map == right_map) == (left_model.links.sorted() == right_model.links.sorted())
}

test "maps that differ only in one piece's source, target, length or direction are unequal" {
  shared = Pair { source: each(-6, 5), target: -6, length: 2, direction: :forward }
  pair = Pair { source: 0, target: 0, length: 2, direction: :forward }
  changed = each(
    Pair { ..pair, source: 1 },
    Pair { ..pair, target: 1 },
    Pair { ..pair, length: 3 },
    Pair { ..pair, length: 0 },
    Pair { ..pair, direction: :reversed },
  )

  (left, _) = build_both([shared, pair])
  (right, _) = build_both([shared, changed])
  expect left != right and right != left
}

test "maps are equal whichever direction a single position was given" {
  (forward, _) = build_both([Pair { source: 0, target: 3, length: 1, direction: :forward }])
  (reversed, _) = build_both([Pair { source: 0, target: 3, length: 1, direction: :reversed }])
  expect forward == reversed
}

test "large maps are equal whatever order they were built in" {
  var ascending = RangeMap(), descending = RangeMap()
  for at in 0..2000 {
    ascending.insert(Range(at, at + 1), Range(2 * at, 2 * at + 1))
  }

  for at in reverse 0..2000 {
    descending.insert(Range(at, at + 1), Range(2 * at, 2 * at + 1))
  }

  expect ascending == descending
  descending.insert(Range(-1, 0), Range(-1, 0))
  expect ascending != descending
}
