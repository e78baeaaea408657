// Why no right part can reach across the start or the end of a piece. The proofs of equality and of
// the fewest parts both rest on this. Nothing here is compiled.

part of index

proof fn crosses_no_edge(index: Index, part: Part, edge: Int) {
  require index.is_one_to_one(), index.pieces_agree_with(part), index.has_edge(edge)
  claim not (part.from().start < edge < part.from().end)

  if part is :mapped(piece) and piece.from.start < edge < piece.from.end {
    early = piece_that_maps(index, edge - 1, piece.exact_image(edge - 1))
    late = piece_that_maps(index, edge, piece.exact_image(edge))

    // The two meet at the edge with neighboring images, so they'd have been joined.
    prove early.from.end == edge and late.from.start == edge
    prove precedes_without_joining(early, late)
    share_no_image(index, early, late)
  }
}

proof fn share_no_image(index: Index, early: Piece, late: Piece) {
  require index.is_one_to_one(), index.holds(early), index.holds(late)
  require early.from.end <= late.from.start
  claim early.to.end <= late.to.start or late.to.end <= early.to.start

  shared = max(early.to.start, late.to.start)
  if early.to.has(shared) and late.to.has(shared) {
    prove index.maps(early.inverse().exact_image(shared), shared)
    prove index.maps(late.inverse().exact_image(shared), shared)
  }
}

spec fn piece_that_maps(index: Index, position: Int, image: Int) -> Piece {
  require index.maps(position, image)
  claim index.holds(result) and result.maps(position, image)

  entry = index.by_end.entries().first_where(entry => entry.value.maps(position, image)) else never
  entry.value
}
