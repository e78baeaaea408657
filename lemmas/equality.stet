// Why a map's answers settle what its pieces are, however it was built. Nothing here is compiled.

part of index

internal proof fn have_same_pieces(one: Index, another: Index) {
  require one.is_one_to_one(), another.is_one_to_one(), have_same_answers(one, another)
  require one.pieces() returns _, another.pieces() returns _
  claim one.pieces() == another.pieces()

  prove every piece in one.pieces() { another.pieces().has(piece) } by {
    is_in_both(one, another, piece)
  }

  prove every piece in another.pieces() { one.pieces().has(piece) } by {
    is_in_both(another, one, piece)
  }

  has_one_order(one.pieces(), another.pieces())
}

internal proof fn mirror_is_one_to_one(index: Index, back: Index) {
  require every position: Int {
    every image: Int { index.maps(position, image) == back.maps(image, position) }
  }

  claim index.is_one_to_one()
}

// Neither index's piece can reach past the other's edges, so the two cover the same positions.
proof fn is_in_both(one: Index, another: Index, piece: Piece) {
  require one.is_one_to_one(), another.is_one_to_one(), have_same_answers(one, another)
  require one.holds(piece)
  claim another.holds(piece)

  twin = piece_that_maps(another, piece.from.start, piece.exact_image(piece.from.start))
  crosses_no_edge(another, :mapped(piece), twin.from.end)
  crosses_no_edge(one, :mapped(twin), piece.from.start)
  crosses_no_edge(one, :mapped(twin), piece.from.end)

  // They agree on the last position as well as the first, so they run the same way.
  last = piece.from.end - 1
  prove piece_that_maps(another, last, piece.exact_image(last)) == twin
}

proof fn has_one_order(one: [Piece], another: [Piece]) {
  require is_ascending(one), is_ascending(another)
  require every piece in one { another.has(piece) }
  require every piece in another { one.has(piece) }
  claim one == another
}

spec fn is_ascending(pieces: [Piece]) -> Bool {
  every late in 0..pieces.size {
    every early in 0..late { pieces[early].from.start < pieces[late].from.start }
  }
}

spec fn have_same_answers(one: Index, another: Index) -> Bool {
  every position: Int {
    every image: Int { one.maps(position, image) == another.maps(position, image) }
  }
}
