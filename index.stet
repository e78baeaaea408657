// One direction of a map: pieces that don't overlap, in order of the positions that they come from.

import sorted { SortedMap }
import ./part { Part }
import ./piece { Piece }
import ./range { Range }

// A piece's key is the end of its `from` range, so the first key above a position belongs to the
// only piece that could hold it.
internal type Index { by_end: SortedMap<Int, Piece> }

internal fn Index.new() -> Index { Index { by_end: SortedMap.new() } }

internal fn Index.pieces(self) -> List<Piece> { @by_end.values() }

internal fn Index.translate(self, position: Int) -> Int? {
  piece = try @piece_at_or_after(position)
  piece.translate(position)
}

internal fn Index.translate_range(self, range: Range) -> List<Part> {
  var parts = List<Part>(), reached = range.start
  for entry in @by_end.iter().greater_than(range.start) {
    piece = entry.value.clip(range) else break
    if reached < piece.from.start { parts.push(:gap(Range(reached, piece.from.start))) }
    parts.push(:mapped(piece))
    reached = piece.from.end
  }

  if reached < range.end { parts.push(:gap(Range(reached, range.end))) }
  parts
}

// Returns the first stretch of the range that a piece covers, or none if all of it is free.
internal fn Index.first_taken(self, range: Range) -> Range? {
  piece = try @piece_at_or_after(range.start)
  piece.from.overlap(range)
}

// Adds a piece whose `from` range is free, and joins it to the neighbors that continue it.
internal fn Index.add(edit self, piece: Piece) {
  var whole = piece
  if @piece_at_or_after(piece.from.end) is some(next) and whole.join(next) is some(longer) {
    whole = longer
  }

  if @by_end.get(piece.from.start) is some(previous) and previous.join(whole) is some(longer) {
    whole = longer
    _ = @by_end.remove(piece.from.start)
  }

  // If the next piece was joined, it has this key, and is replaced.
  _ = @by_end.put(whole.from.end, whole)
}

// Returns the piece that holds the position, or else the next one.
fn Index.piece_at_or_after(self, position: Int) -> Piece? {
  var later = @by_end.iter().greater_than(position)
  entry = try later.next()
  entry.value
}
