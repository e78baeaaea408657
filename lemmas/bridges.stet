// Why `RangeMap.bridge_gaps` finds every gap that it should, and has room for all of their bridges.
// Nothing here is compiled.

part of rangemap

// Whether the piece fills a gap that can be bridged, and does so in the right direction.
spec fn fills_bridgeable_gap(map: RangeMap, limit: Int, bridge: Piece) -> Bool {
  can_bridge(map, limit, bridge.from.start, bridge.from.end)
    and map.to_target(bridge.from.start - 1) is some(x)
    and map.to_target(bridge.from.end) is some(y)
    and bridge.to.start == min(x, y) + 1
    and (bridge.from.length() == 1 or (bridge.direction is :forward) == (x < y))
}

spec fn fill_gaps_in_order(map: RangeMap, limit: Int, bridges: [Piece]) -> Bool {
  (every bridge in bridges { fills_bridgeable_gap(map, limit, bridge) })
    and every late in 0..bridges.size {
      every early in 0..late { bridges[early].from.end <= bridges[late].from.start }
    }
}

// Whether larger is the map with the pieces added.
spec fn has_added(larger: RangeMap, map: RangeMap, added: [Piece]) -> Bool {
  every position: Int {
    every image: Int {
      larger.maps(position, image)
        == (map.maps(position, image) or any_maps(added, position, image))
    }
  }
}

// Whether these are all of the map's pieces, in source order. The lemmas take that list from the
// code, since an importer can't suppose that a proof's own call of `pieces` returns.
spec fn are_pieces_of(map: RangeMap, all: [Piece]) -> Bool {
  (every late in 0..all.size {
    every early in 0..late { all[early].from.end <= all[late].from.start }
  })
    and (every piece in all { map.by_source.pieces_agree_with(:mapped(piece)) })
    and every position: Int {
      (map.to_target(position) is not none) == is_covered(all, position)
    }
}

// The pieces on either side of a gap, and a look at the target line, say whether it can be bridged.
proof fn neighbors_decide(map: RangeMap, limit: Int, all: [Piece], at: Int) {
  require are_pieces_of(map, all), 1 <= at < all.size

  spec early = all[at - 1]
  spec late = all[at]
  claim if early.bridge_to(late) is some(bridge)
      and bridge.from.length() <= limit
      and not map.has_target_in(bridge.to) {
    fills_bridgeable_gap(map, limit, bridge)
  } else {
    not can_bridge(map, limit, early.from.end, late.from.start)
  }

  prove map.to_target(early.from.end - 1) == early.exact_image(early.from.end - 1)
  prove map.to_target(late.from.start) == late.exact_image(late.from.start)
  prove every source in early.from.end..late.from.start { map.to_target(source) is none }
  if early.from.length() > 1 {
    prove map.to_source(early.exact_image(early.from.end - 2)) is not none
  }

  if late.from.length() > 1 {
    prove map.to_source(late.exact_image(late.from.start + 1)) is not none
  }
}

// Whether there's a bridge for each gap between the pieces that can have one.
spec fn has_bridges_for(map: RangeMap, limit: Int, pieces: [Piece], bridges: [Piece]) -> Bool {
  every at in 1..pieces.size {
    if can_bridge(map, limit, pieces[at - 1].from.end, pieces[at].from.start) {
      has_span(bridges, pieces[at - 1].from.end, pieces[at].from.start)
    }
  }
}

spec fn has_span(bridges: [Piece], a: Int, b: Int) -> Bool {
  any bridge in bridges { bridge.from.start == a and bridge.from.end == b }
}

proof fn has_every_bridge(map: RangeMap, limit: Int, all: [Piece], bridges: [Piece]) {
  require are_pieces_of(map, all)
  require fill_gaps_in_order(map, limit, bridges), has_bridges_for(map, limit, all, bridges)
  claim every position: Int {
    every image: Int {
      any_maps(bridges, position, image) == bridging_adds(map, limit, position, image)
    }
  }

  prove every a: Int {
    every b: Int {
      if can_bridge(map, limit, a, b) { has_span(bridges, a, b) }
    }
  }
}

proof fn has_room_for_bridge(
  larger: RangeMap,
  map: RangeMap,
  limit: Int,
  bridges: [Piece],
  at: Int,
) {
  require 0 <= at < bridges.size,
    fill_gaps_in_order(map, limit, bridges),
    has_added(larger, map, bridges[..at])
  claim larger.by_source.is_free(bridges[at].from) and larger.by_target.is_free(bridges[at].to)

  prove every early in 0..at { are_disjoint(bridges[early].to, bridges[at].to) } by {
    share_no_target(map, limit, bridges[early], bridges[at])
  }

  is_free_if_unmapped(larger.by_source, bridges[at].from)
  is_free_if_unmapped(larger.by_target, bridges[at].to)
}

// Each fills a whole gap on the target line, so two that met there would have the same neighbors.
proof fn share_no_target(map: RangeMap, limit: Int, early: Piece, late: Piece) {
  require fills_bridgeable_gap(map, limit, early),
    fills_bridgeable_gap(map, limit, late),
    early.from.end <= late.from.start
  claim are_disjoint(early.to, late.to)

  prove map.to_target(early.from.start - 1) is some(x) and map.to_source(x) == early.from.start - 1

  // The other's neighbors take targets too, so neither bridge can reach past them.
  prove map.to_target(late.from.start - 1) is some(x) and map.to_source(x) == late.from.start - 1
  prove map.to_target(late.from.end) is some(y) and map.to_source(y) == late.from.end
}

proof fn leaves_no_bridge(bridged: RangeMap, map: RangeMap, limit: Int) {
  require is_result_of_bridging(bridged, map, limit)
  claim has_nothing_to_bridge(bridged, limit)

  prove every a: Int {
    every b: Int { not can_bridge(bridged, limit, a, b) }
  } by {
    if can_bridge(bridged, limit, a, b) { was_bridgeable(bridged, map, limit, a, b) }
  }
}

// No bridge ends beside a gap, so a gap that's left has the neighbors that it had before. It would
// then have been filled, so there's no such gap.
proof fn was_bridgeable(bridged: RangeMap, map: RangeMap, limit: Int, a: Int, b: Int) {
  require is_result_of_bridging(bridged, map, limit), can_bridge(bridged, limit, a, b)
  claim can_bridge(map, limit, a, b) and bridged.to_target(a) is not none

  x = bridged.to_target(a - 1) else never
  y = bridged.to_target(b) else never
  prove every source in a..b { map.to_target(source) is none }
  prove every target in min(x, y) + 1..max(x, y) { map.to_source(target) is none }

  prove every start: Int {
    every end: Int {
      if can_bridge(map, limit, start, end) {
        not (start <= a - 1 < end) and not (start <= b < end)
      }
    }
  } by {
    if can_bridge(map, limit, start, end) {
      if start <= a - 1 < end { is_filled(bridged, map, limit, start, end, a) }
      if start <= b < end { is_filled(bridged, map, limit, start, end, b - 1) }
    }
  }

  is_filled(bridged, map, limit, a, b, a)
}

proof fn is_filled(bridged: RangeMap, map: RangeMap, limit: Int, a: Int, b: Int, position: Int) {
  require is_result_of_bridging(bridged, map, limit),
    can_bridge(map, limit, a, b),
    a - 1 <= position <= b
  claim bridged.to_target(position) is not none

  x = map.to_target(a - 1) else never
  y = map.to_target(b) else never
  image = if x < y { x + (position - a + 1) } else { x - (position - a + 1) }
  if a <= position < b { prove goes_between(map, a, b, position, image) }
}
