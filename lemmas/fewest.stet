// Why a translated range has as few parts as it can. It's only cut at the edges of pieces, and
// every right answer has to be cut at those too. Nothing here is compiled.

part of index

internal proof fn has_fewest_parts(index: Index, range: Range, parts: [Part]) {
  require index.is_one_to_one(), tiles(parts, range.start, range.end)
  require every part in parts {
    index.pieces_agree_with(part) and index.ends_at_edge(part, range)
  }

  claim index.is_shortest_split(range, parts)

  prove every rival: List<Part> {
    if index.can_split(range, rival) { parts.size <= rival.size }
  } by {
    is_no_longer(index, range, parts, rival)
  }
}

proof fn is_no_longer(index: Index, range: Range, parts: [Part], rival: [Part]) {
  require index.is_one_to_one(), index.can_split(range, rival)
  require tiles(parts, range.start, range.end)
  require every part in parts { index.ends_at_edge(part, range) }
  claim parts.size <= rival.size

  prove every part in rival { index.pieces_agree_with(part) } by {
    pieces_agree_if_lookups_do(index, part)
  }

  if rival.size < parts.size { stays_ahead(index, range, parts, rival, rival.size) }
}

// The first few parts reach at least as far as the same number of a rival's.
proof fn stays_ahead(index: Index, range: Range, parts: [Part], rival: [Part], count: Int) {
  require index.is_one_to_one(), 0 <= count <= rival.size, count < parts.size
  require tiles(parts, range.start, range.end), tiles(rival, range.start, range.end)
  require every part in parts { index.ends_at_edge(part, range) }
  require every part in rival { index.pieces_agree_with(part) }
  claim boundary(rival, range.start, count) <= boundary(parts, range.start, count)
  decreases count

  if count > 0 {
    stays_ahead(index, range, parts, rival, count - 1)
    crosses_no_edge(index, rival[count - 1], parts[count - 1].from().end)
  }
}

proof fn pieces_agree_if_lookups_do(index: Index, part: Part) {
  require index.lookups_agree_with(part)
  claim index.pieces_agree_with(part)

  if part is :gap(gap) { prove index.first_taken(gap) is none }
}
