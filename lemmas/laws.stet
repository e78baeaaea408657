// Why the laws about lists and bridging in laws.stet hold. Nothing here is compiled.

part of proved

spec fn has_made(stepped: RangeMap, map: RangeMap, changes: [Edit]) -> Bool {
  every position: Int {
    stepped.to_target(position)
      == if map.to_target(position) is some(target) { carry_all(changes, target) } else { none }
  }
}

proof fn pushes_off_alike(stepped: RangeMap, map: RangeMap, changes: [Edit], place: Int) {
  require 0 <= place < changes.size, has_made(stepped, map, changes[..place])
  claim every target: Int {
    if stepped.to_source(target) is some(source) and changes[place].pushes_off(target) {
      map.to_target(source) is some(original)
        and map.to_source(original) == source
        and is_pushed_off_at(changes, place, original)
    }
  }

  claim every original: Int {
    if map.to_source(original) is some(source) and is_pushed_off_at(changes, place, original) {
      stepped.to_target(source) is some(target)
        and stepped.to_source(target) == source
        and changes[place].pushes_off(target)
    }
  }
}

proof fn bridging_adds_what_was_cleared(
  map: RangeMap,
  cleared: RangeMap,
  piece: Piece,
  lost: Range,
  limit: Int,
  position: Int,
) {
  require map.pieces().has(piece), piece.to.start < lost.start, lost.end < piece.to.end
  require lost.length() <= limit, lost.start <= position < lost.end
  require every source: Int {
    cleared.to_target(source)
      == if map.to_target(source) is some(target) and not lost.has(target) { target } else { none }
  }

  claim map.to_source(position) is some(source) and bridging_adds(cleared, limit, source, position)

  back = piece.inverse()
  a = min(back.exact_image(lost.start), back.exact_image(lost.end - 1))
  b = a + lost.length()
  prove every source in a - 1..b + 1 { map.to_target(source) == piece.exact_image(source) } by {
    prove piece.maps(source, piece.exact_image(source))
  }

  prove every target in lost.start..lost.end { cleared.to_source(target) is none } by {
    if cleared.to_source(target) is some(source) { prove cleared.to_target(source) == target }
  }

  prove cleared.to_target(a - 1) == piece.exact_image(a - 1)
  prove cleared.to_target(b) == piece.exact_image(b)
  prove every source in a..b { cleared.to_target(source) is none }

  // The sources that were lost are a gap, with the rest of the piece in line on either side.
  prove can_bridge(cleared, limit, a, b)
  prove map.to_target(back.exact_image(position)) == position
}
