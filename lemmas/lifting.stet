// Why `RangeMap.follow` only has to lift the pieces that change. Nothing here is compiled.

part of rangemap

// Whether rest is the map without the lifted pieces.
spec fn is_lifted_from(map: RangeMap, rest: RangeMap, lifted: [Piece]) -> Bool {
  are_stretches_of(map, lifted) and every position: Int {
    every image: Int {
      rest.maps(position, image) == (map.maps(position, image) and not is_covered(lifted, position))
    }
  }
}

// Whether rest is the map without the targets in start..end.
spec fn is_cleared(map: RangeMap, rest: RangeMap, start: Int, end: Int) -> Bool {
  every position: Int {
    every image: Int {
      rest.maps(position, image) == (map.maps(position, image) and not (start <= image < end))
    }
  }
}

// Whether next leaves each of the map's targets in place, as far as reached.
spec fn is_still_below(map: RangeMap, next: RangeMap, reached: Int) -> Bool {
  every position: Int {
    every image: Int {
      if map.maps(position, image) and image < reached { next.maps(image, image) }
    }
  }
}

proof fn one_more_is_lifted(
  map: RangeMap,
  before: RangeMap,
  rest: RangeMap,
  lifted: [Piece],
  added: Piece,
) {
  require is_lifted_from(map, before, lifted), before.by_source.pieces_agree_with(:mapped(added))
  require is_cleared(before, rest, added.to.start, added.to.end)
  claim is_lifted_from(map, rest, lifted + [added])

  prove every earlier in lifted { are_disjoint(earlier.from, added.from) } by {
    shared = max(earlier.from.start, added.from.start)
    if shared < added.from.end { prove before.maps(shared, added.exact_image(shared)) }
  }

  prove every position: Int {
    every image: Int {
      if before.maps(position, image) {
        (added.from.start <= position < added.from.end) == (added.to.start <= image < added.to.end)
      }
    }
  } by {
    stretch_is_closed(before, added, position, image)
  }
}

proof fn clears_further(map: RangeMap, before: RangeMap, rest: RangeMap, start: Int, found: Part) {
  require map.by_target.pieces_agree_with(found), start <= found.from().start
  require is_cleared(map, before, start, found.from().start)
  require if found is :mapped(back) {
    is_cleared(before, rest, back.from.start, back.from.end)
  } else {
    identical(before, rest)
  }

  claim is_cleared(map, rest, start, found.from().end)

  if found is :gap(gap) {
    prove every image in gap.start..gap.end {
      every position: Int { not map.by_target.maps(image, position) }
    }
  }
}

proof fn lacks_only_lifted(map: RangeMap, rest: RangeMap, next: RangeMap, lifted: [Piece]) {
  require is_lifted_from(map, rest, lifted), is_still_below(rest, next, Int.max_value())
  claim has_composed(rest, map, next, lifted)
}
