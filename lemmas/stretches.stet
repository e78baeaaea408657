// A stretch of a map is a piece that says what the map does, though it may be only some of one of
// the map's own. The proofs of composing and editing share these. Nothing here is compiled.

part of rangemap

// Whether each of the pieces says what the map does, and no two of them overlap.
spec fn are_stretches_of(map: RangeMap, pieces: [Piece]) -> Bool {
  (every first in pieces { map.by_source.pieces_agree_with(:mapped(first)) })
    and every late in 0..pieces.size {
      every early in 0..late { are_disjoint(pieces[early].from, pieces[late].from) }
    }
}

// No pair has just one of its ends in a stretch of the map.
proof fn stretch_is_closed(map: RangeMap, stretch: Piece, position: Int, image: Int) {
  require map.by_source.pieces_agree_with(:mapped(stretch)), map.maps(position, image)
  claim (stretch.from.start <= position < stretch.from.end)
    == (stretch.to.start <= image < stretch.to.end)

  if stretch.from.start <= position < stretch.from.end { prove map.to_target(position) == image }

  if stretch.to.start <= image < stretch.to.end {
    source = stretch.inverse().exact_image(image)
    prove map.maps(source, image)
    prove map.to_source(image) == source
  }
}
