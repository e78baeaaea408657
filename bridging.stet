// Closing the small gaps between pieces that are in line.

part of rangemap

// Maps each gap on the source line that's no longer than limit and whose neighbors are in line, so
// that the three become one piece. Returns how many gaps that was. A gap stays open if any of the
// targets that it would need is taken.
pub fn RangeMap.bridge_gaps(edit self, limit: Int) -> Size {
  claim never panics except [index.too_many_pieces]
  claim terminates
  claim is_result_of_bridging(self, old self, limit)
  claim result == count_bridgeable(old self, limit, (old self).pieces())
  claim if result == 0 { identical(self, old self) }
  claim if limit <= 0 { result == 0 }

  // One call leaves nothing for another with the same limit.
  claim has_nothing_to_bridge(self, limit) by { leaves_no_bridge(self, old self, limit) }
  claim if has_nothing_to_bridge(old self, limit) { result == 0 }

  // A bridge fills a whole gap on the target line too, so no two of them want the same target.
  bridges = @bridges(limit)
  for at, bridge in bridges {
    // Only the bridges so far have been added.
    invariant has_added(self, old self, bridges[..at])

    proof has_room_for_bridge(self, old self, limit, bridges, at)
    @add(bridge)
  }

  bridges.size
}

// Returns a piece for each gap that can be bridged, in source order.
fn RangeMap.bridges(self, limit: Int) -> List<Piece> {
  claim fill_gaps_in_order(self, limit, result)
  claim every position: Int {
    every image: Int {
      any_maps(result, position, image) == bridging_adds(self, limit, position, image)
    }
  }

  claim result.size == count_bridgeable(self, limit, @pieces())

  var bridges = List<Piece>()
  all = @pieces()
  for at, late in all {
    // There's a bridge for just those gaps so far that can have one.
    invariant has_bridges_for(self, limit, all[..at], bridges)
    invariant fill_gaps_in_order(self, limit, bridges)
    invariant every bridge in bridges { at > 0 and bridge.from.end <= all[at - 1].from.start }
    invariant bridges.size == count_bridgeable(self, limit, all[..at])

    if at == 0 { continue }
    proof neighbors_decide(self, limit, all, at)
    bridge = all[at - 1].bridge_to(late) else continue
    if i128(bridge.from.length()) <= limit and not @has_target_in(bridge.to) {
      bridges.push(bridge)
    }
  }

  proof has_every_bridge(self, limit, all, bridges)
  bridges
}

// The claims are written in terms of these definitions, which are never compiled.

// Whether a..b is a whole gap within the limit, with neighbors in line and free targets. It needn't
// ask which way a neighbor runs, since one that ran the wrong way would take one of those targets.
internal spec fn can_bridge(map: RangeMap, limit: Int, a: Int, b: Int) -> Bool {
  Int.min_value() < a < b <= Int.max_value()
    and b - a <= limit
    and map.to_target(a - 1) is some(x)
    and map.to_target(b) is some(y)
    and (y - x == b - a + 1 or x - y == b - a + 1)
    and (every source in a..b { map.to_target(source) is none })
    and (every target in min(x, y) + 1..max(x, y) { map.to_source(target) is none })
}

// Whether bridging the map would newly take the position to the image. The position is then in a
// gap that can be bridged, and the image is as far from the gap's neighbors' images as the position
// is from those neighbors.
internal spec fn bridging_adds(map: RangeMap, limit: Int, position: Int, image: Int) -> Bool {
  any a: Int {
    any b: Int {
      can_bridge(map, limit, a, b) and goes_between(map, a, b, position, image)
    }
  }
}

spec fn goes_between(map: RangeMap, a: Int, b: Int, position: Int, image: Int) -> Bool {
  Int.min_value() < a <= position < b <= Int.max_value()
    and map.to_target(a - 1) is some(x)
    and map.to_target(b) is some(y)
    and image == if x < y { x + (position - a + 1) } else { x - (position - a + 1) }
}

// Whether bridged is the map with all that bridging adds, and no other change.
spec fn is_result_of_bridging(bridged: RangeMap, map: RangeMap, limit: Int) -> Bool {
  every position: Int {
    every image: Int {
      bridged.maps(position, image)
        == (map.maps(position, image) or bridging_adds(map, limit, position, image))
    }
  }
}

spec fn has_nothing_to_bridge(map: RangeMap, limit: Int) -> Bool {
  every a: Int {
    every b: Int { not can_bridge(map, limit, a, b) }
  }
}

// How many of the gaps between consecutive pieces can be bridged.
spec fn count_bridgeable(map: RangeMap, limit: Int, pieces: [Piece]) -> Int {
  claim result >= 0

  [.., early, late] = pieces else return 0
  count_bridgeable(map, limit, pieces[..pieces.size - 1])
    + if can_bridge(map, limit, early.from.end, late.from.start) { 1 } else { 0 }
}
