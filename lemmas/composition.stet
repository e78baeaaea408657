// Why `RangeMap.then` gives the same answers as its two maps do in turn. Nothing here is compiled.
//
// A proof's numbers have no limit, so a lemma that passes a position to code requires that it fits
// in an Int. The package's own proof would infer that, but an importer's may not.

part of rangemap

// Whether map and then next take the position to the image.
spec fn leads_to(map: RangeMap, next: RangeMap, position: Int, image: Int) -> Bool {
  opaque
  any middle: Int { map.maps(position, middle) and next.maps(middle, image) }
}

// Whether composed has the answers for all but the pieces that are left, and no others.
spec fn has_composed(composed: RangeMap, map: RangeMap, next: RangeMap, left: [Piece]) -> Bool {
  every position: Int {
    every image: Int {
      composed.maps(position, image)
        == (leads_to(map, next, position, image) and not is_covered(left, position))
    }
  }
}

// The same, partway through one more piece: for the positions that it takes to below reached.
spec fn is_composing(
  composed: RangeMap,
  map: RangeMap,
  next: RangeMap,
  left: [Piece],
  first: Piece,
  reached: Int,
) -> Bool {
  every position: Int {
    every image: Int {
      composed.maps(position, image)
        == (leads_to(map, next, position, image)
          and not is_covered(left, position)
          and not (first.from.start <= position < first.from.end
            and first.exact_image(position) >= reached))
    }
  }
}

// A step's piece has just the answers that go through that step, and there's room for it. A gap has
// no answers.
proof fn step_is_sound(
  composed: RangeMap,
  map: RangeMap,
  next: RangeMap,
  left: [Piece],
  first: Piece,
  step: Part,
) {
  require map.by_source.pieces_agree_with(:mapped(first)), next.by_source.pieces_agree_with(step)
  require every later in left { are_disjoint(first.from, later.from) }
  require is_composing(composed, map, next, left, first, step.from().start)

  claim every position: Int {
    every image: Int {
      (step is :mapped(second) and first.then(second) is some(both) and both.maps(position, image))
        == (leads_to(map, next, position, image)
          and first.from.has(position)
          and step.from().start <= first.exact_image(position) < step.from().end)
    }
  } by {
    answers_through(map, next, first, step, position, image)
  }

  claim if step is :mapped(second) and first.then(second) is some(both) {
    composed.by_source.is_free(both.from) and composed.by_target.is_free(both.to)
  }

  if step is :mapped(second) and first.then(second) is some(both) {
    if composed.by_source.first_taken(both.from) is some(taken) {
      answers_through(map, next, first, step, taken.start, both.exact_image(taken.start))
    }

    if composed.by_target.first_taken(both.to) is some(taken)
        and composed.to_source(taken.start) is some(earlier) {
      position = both.inverse().exact_image(taken.start)
      answers_through(map, next, first, step, position, taken.start)
      prove composed.maps(earlier, taken.start)
      leads_from_one(map, next, earlier, position, taken.start)
    }
  }
}

proof fn answers_through(
  map: RangeMap,
  next: RangeMap,
  first: Piece,
  step: Part,
  position: Int,
  image: Int,
) {
  require Int.min_value() <= position <= Int.max_value()
  require map.by_source.pieces_agree_with(:mapped(first)), next.by_source.pieces_agree_with(step)
  claim (step is :mapped(second)
      and first.then(second) is some(both)
      and both.maps(position, image))
    == (leads_to(map, next, position, image)
      and first.from.has(position)
      and step.from().start <= first.exact_image(position) < step.from().end)

  if first.translate(position) is some(middle) {
    prove map.to_target(position) == middle
    prove next.maps(middle, image) == (next.to_target(middle) == image)
  }
}

// Two positions never lead to the same image.
proof fn leads_from_one(map: RangeMap, next: RangeMap, one: Int, another: Int, image: Int) {
  require leads_to(map, next, one, image), leads_to(map, next, another, image)
  claim one == another

  if next.to_source(image) is some(middle) { prove map.to_source(middle) == one }
}

proof fn answers_in_turn(composed: RangeMap, map: RangeMap, next: RangeMap, position: Int) {
  require Int.min_value() <= position <= Int.max_value()
  require every image: Int {
    composed.maps(position, image) == leads_to(map, next, position, image)
  }

  claim composed.to_target(position)
    == if map.to_target(position) is some(middle) { next.to_target(middle) } else { none }

  if map.to_target(position) is some(middle) and next.to_target(middle) is some(image) {
    prove leads_to(map, next, position, image)
  }
}

proof fn goes_back_in_turn(composed: RangeMap, map: RangeMap, next: RangeMap, image: Int) {
  require Int.min_value() <= image <= Int.max_value()
  require every position: Int {
    composed.maps(position, image) == leads_to(map, next, position, image)
  }

  claim composed.to_source(image)
    == if next.to_source(image) is some(middle) { map.to_source(middle) } else { none }

  if next.to_source(image) is some(middle) and map.to_source(middle) is some(position) {
    prove leads_to(map, next, position, image)
  }
}
