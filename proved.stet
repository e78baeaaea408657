// Laws about several calls. This file is only here for its proofs, and users can't import it.

import ./rangemap { Piece, Range, RangeMap }

pub proof fn there_and_back(map: RangeMap, position: Int) {
  claim if map.to_target(position) is some(target) { map.to_source(target) == position }
  claim if map.to_source(position) is some(source) { map.to_target(source) == position }
}

pub proof fn nothing_is_mapped_twice(map: RangeMap, one: Int, another: Int) {
  require one != another
  claim map.to_target(one) is none or map.to_target(one) != map.to_target(another)
  claim map.to_source(one) is none or map.to_source(one) != map.to_source(another)
}

// Returns whether an insert that's given no direction takes the first position to the first.
pub fn runs_forward_by_default(edit map: RangeMap, source: Range, target: Range) -> Bool {
  claim result

  map.insert(source, target) catch _ { return true }
  source.is_empty() or map.to_target(source.start) == target.start
}

// Where two pieces meet, the images on either side aren't neighbors. If they were, one piece could
// do the work of both.
pub proof fn neighbors_are_joined(map: RangeMap, early: Piece, late: Piece) {
  require map.pieces().has(early), map.pieces().has(late), early.from.end == late.from.start
  claim map.to_target(early.from.end - 1) is some(last)
    and map.to_target(late.from.start) is some(first)
    and first != last + 1
    and first != last - 1

  prove not late.continues(early)
  prove early.maps(early.from.end - 1, early.exact_image(early.from.end - 1))
  prove late.maps(late.from.start, late.exact_image(late.from.start))

  shared = max(early.to.start, late.to.start)
  if early.to.has(shared) and late.to.has(shared) {
    one = early.inverse().exact_image(shared)
    another = late.inverse().exact_image(shared)
    prove early.maps(one, shared) and late.maps(another, shared)
    nothing_is_mapped_twice(map, one, another)
  }
}
