// One direction of a map: pieces that don't overlap, in order of the positions that they come from.

part lemmas/edges, lemmas/equality, lemmas/fewest

import sorted { SortedMap }
import ./part { Part, boundary, tiles, total_length }
import ./piece { Piece }
import ./range { Range }

// This is all that a sorted map can hold.
const max_pieces = 1 << 48

// A piece's key is the end of its `from` range, so the first key above a position belongs to the
// only piece that could hold it.
internal type Index { by_end: SortedMap<Int, Piece> }
  claim @by_end.is_valid()
  claim every entry in @by_end.entries() { entry.key == entry.value.from.end }

  // No two pieces overlap, and none continues another.
  claim every early in @by_end.entries() {
    every late in @by_end.entries() {
      if early.key < late.key { precedes_without_joining(early.value, late.value) }
    }
  }

internal fn Index.new() -> Index {
  claim every position: Int {
    every image: Int { not result.maps(position, image) }
  }

  Index { by_end: SortedMap.new() }
}

// Returns the number of pieces.
internal fn Index.size(self) -> Size { @by_end.size }

internal fn Index.pieces(self) -> List<Piece> {
  claim every position: Int {
    every image: Int {
      @maps(position, image) == any piece in result { piece.maps(position, image) }
    }
  }

  claim every late in 0..result.size {
    every early in 0..late { precedes_without_joining(result[early], result[late]) }
  }

  proof @by_end.is_ascending_when_valid()
  @by_end.values()
}

internal fn Index.translate(self, position: Int) -> Int? {
  claim every image: Int { (result == image) == @maps(position, image) }

  // This is the first claim for the image that's returned. Callers' proofs don't find it unaided.
  claim if result is some(image) { @maps(position, image) }

  piece = try @piece_at_or_after(position)
  piece.translate(position)
}

internal fn Index.translate_range(self, range: Range) -> List<Part> {
  claim tiles(result, range.start, range.end)
  claim total_length(result) == range.end - range.start
  claim every part in result { @pieces_agree_with(part) }
  claim every part in result { @ends_at_edge(part, range) }

  var parts = List<Part>(), reached = range.start
  for entry in @by_end.iter().greater_than(range.start) {
    invariant range.start <= reached <= range.end
    invariant tiles(parts, range.start, reached) and total_length(parts) == reached - range.start
    invariant every part in parts { @pieces_agree_with(part) }

    // The pieces that are still to come are exactly those beyond what's been reached.
    invariant _rest.is_valid() and not _rest.is_reversed()
    invariant every later in _rest.remaining() {
      sorted.has_entry(@by_end.entries(), later)
        and later.key > range.start
        and (reached == range.start or reached <= later.value.from.start)
    }

    invariant every other in @by_end.entries() {
      reached == range.end or other.key <= reached or _rest.remaining().has(other)
    }

    piece = entry.value.clip(range) else break
    if reached < piece.from.start { parts.push(:gap(Range(reached, piece.from.start))) }
    parts.push(:mapped(piece))
    reached = piece.from.end
  }

  if reached < range.end { parts.push(:gap(Range(reached, range.end))) }
  parts
}

// Returns the first stretch of the range that a piece covers, or none if all of it is free.
internal fn Index.first_taken(self, range: Range) -> Range? {
  claim (result is none) == @is_free(range)
  claim if result is some(taken) { @is_first_taken(range, taken) }

  // This follows from the last claim, but it names a position that's mapped. Callers' proofs need
  // one, and the prover doesn't find it by itself.
  claim if result is some(taken) {
    range.has(taken.start) and @translate(taken.start) is not none
  }

  piece = try @piece_at_or_after(range.start)
  piece.from.overlap(range)
}

// Adds a piece whose `from` range is free, and joins it to the neighbors that continue it.
internal fn Index.add(edit self, piece: Piece) {
  proved require @is_free(piece.from)

  // README.md promises this number. If it said `max_pieces`, lowering that would lower the promise.
  claim before too_many_pieces { (old @by_end).size >= 1 << 48 }

  claim every position: Int {
    every image: Int {
      @maps(position, image) == ((old self).maps(position, image) or piece.maps(position, image))
    }
  }

  var whole = piece
  if @piece_at_or_after(piece.from.end) is some(next) and whole.join(next) is some(longer) {
    whole = longer
    @discard(next)
  }

  // That settles the upper side, so only the lower one is left.
  prove every entry in @by_end.entries() {
    entry.key <= whole.from.start or precedes_without_joining(whole, entry.value)
  }

  if @by_end.get(piece.from.start) is some(previous) and previous.join(whole) is some(longer) {
    whole = longer
    @discard(previous)
  }

  if @size() >= max_pieces { too_many_pieces() }
  @store(whole)
}

// Unmaps a range, and keeps whatever a piece has on either side of it.
internal fn Index.clear(edit self, range: Range) {
  claim every position: Int {
    every image: Int {
      @maps(position, image)
        == ((old self).maps(position, image) and not (range.start <= position < range.end))
    }
  }

  var reached = range.start
  while reached < range.end {
    decreases range.end - reached
    invariant range.start <= reached <= range.end
    invariant every position: Int {
      every image: Int {
        @maps(position, image)
          == ((old self).maps(position, image) and not (range.start <= position < reached))
      }
    }

    piece = @piece_at_or_after(reached) else break
    taken = piece.from.overlap(Range(reached, range.end)) else break

    @discard(piece)
    @add_outside(piece, taken)
    reached = taken.end
  }
}

// Adds what a free piece has on either side of a range.
fn Index.add_outside(edit self, piece: Piece, range: Range) {
  proved require @is_free(piece.from)
  claim every position: Int {
    every image: Int {
      @maps(position, image)
        == ((old self).maps(position, image)
          or (piece.maps(position, image) and not (range.start <= position < range.end)))
    }
  }

  if piece.clip(range.below()) is some(head) { @add(head) }
  if piece.clip(range.above()) is some(tail) {
    proof is_free_if_unmapped(self, tail.from)
    @add(tail)
  }
}

fn Index.store(edit self, piece: Piece) {
  require @by_end.size < max_pieces
  proved require every entry in @by_end.entries() {
    precedes_without_joining(entry.value, piece) or precedes_without_joining(piece, entry.value)
  }

  claim never panics
  claim every position: Int {
    every image: Int {
      @maps(position, image) == ((old self).maps(position, image) or piece.maps(position, image))
    }
  }

  _ = @by_end.put(piece.from.end, piece)
}

// The sorted map would panic by itself, but in a private function. This gives claims one to name.
fn too_many_pieces() -> never { panic("a map can't hold more than 2^48 pieces") }

fn Index.discard(edit self, piece: Piece) {
  proved require @holds(piece)
  claim sorted.lost_only(@by_end.entries(), (old @by_end).entries(), piece.from.end)
  claim every position: Int {
    every image: Int {
      (old self).maps(position, image) == (@maps(position, image) or piece.maps(position, image))
    }
  }

  _ = @by_end.remove(piece.from.end)
}

// Returns the piece that holds the position, or else the next one.
fn Index.piece_at_or_after(self, position: Int) -> Piece? {
  claim if result is some(piece) { position < piece.from.end and @holds(piece) }

  claim every entry in @by_end.entries() {
    if position < entry.key { result is some(piece) and piece.from.end <= entry.key }
  }

  var later = @by_end.iter().greater_than(position)
  entry = try later.next()
  entry.value
}

internal proof fn is_free_if_unmapped(index: Index, range: Range) {
  require every position in range.start..range.end {
    every image: Int { not index.maps(position, image) }
  }

  claim index.is_free(range)

  prove index.first_taken(range) is none
}

// The claims are written in terms of these definitions, which are never compiled.

internal spec fn Index.maps(self, position: Int, image: Int) -> Bool {
  opaque
  any entry in @by_end.entries() { entry.value.maps(position, image) }
}

// Whether this is one of the index's own pieces, and not just a stretch of one.
spec fn Index.holds(self, piece: Piece) -> Bool {
  any entry in @by_end.entries() { entry.value == piece }
}

// Whether no two positions have the same image.
spec fn Index.is_one_to_one(self) -> Bool {
  every one: Int {
    every another: Int {
      every image: Int {
        if @maps(one, image) and @maps(another, image) { one == another }
      }
    }
  }
}

// Whether the part says what the stored pieces do. The code's loops and the lemmas work with this.
internal spec fn Index.pieces_agree_with(self, part: Part) -> Bool {
  match part {
    :mapped(piece) => every position in piece.from.start..piece.from.end {
      @maps(position, piece.exact_image(position))
    }
    :gap(range) => @is_free(range)
  }
}

// Whether no piece maps a position of the range.
internal spec fn Index.is_free(self, range: Range) -> Bool {
  every entry in @by_end.entries() {
    max(entry.value.from.start, range.start) >= min(entry.value.from.end, range.end)
  }
}

// Whether taken is all that one piece covers of the range, and the range is free below it.
internal spec fn Index.is_first_taken(self, range: Range, taken: Range) -> Bool {
  range.start <= taken.start < taken.end
    and @is_free(Range { start: range.start, end: taken.start })
    and any entry in @by_end.entries() {
      taken.start == max(entry.value.from.start, range.start)
        and taken.end == min(entry.value.from.end, range.end)
    }
}

// Whether the parts are a right translation of the range, and no right one has fewer.
internal spec fn Index.is_shortest_split(self, range: Range, parts: [Part]) -> Bool {
  @can_split(range, parts) and every rival: List<Part> {
    if @can_split(range, rival) { parts.size <= rival.size }
  }
}

// Whether the parts are a right translation of the range.
spec fn Index.can_split(self, range: Range, parts: [Part]) -> Bool {
  tiles(parts, range.start, range.end) and every part in parts { @lookups_agree_with(part) }
}

// Whether the part says what `translate` returns for each of its positions. That's a caller's view
// of `pieces_agree_with`, so that what counts as a right split doesn't depend on what's stored.
spec fn Index.lookups_agree_with(self, part: Part) -> Bool {
  every position in part.from().start..part.from().end {
    @translate(position) == if part is :mapped(piece) { piece.translate(position) } else { none }
  }
}

// Whether the part ends with the range, or else inside it at a piece's start or end.
spec fn Index.ends_at_edge(self, part: Part, range: Range) -> Bool {
  end = part.from().end
  end == range.end or (end < range.end and @has_edge(end))
}

spec fn Index.has_edge(self, edge: Int) -> Bool {
  any entry in @by_end.entries() {
    edge == entry.value.from.start or edge == entry.value.from.end
  }
}

// Whether early's `from` range comes before late's, and they can't be joined. They may still touch.
spec fn precedes_without_joining(early: Piece, late: Piece) -> Bool {
  early.from.end <= late.from.start and not late.continues(early)
}
