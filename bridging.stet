// Closing the small gaps between pieces that are in line.

part of rangemap

// Maps each gap on the source line that's no longer than limit and whose neighbors are in line, so
// that the three become one piece. Returns how many gaps that was. A gap stays open if any of the
// targets that it would need is taken.
pub fn RangeMap.bridge_gaps(edit self, limit: Int) -> Size {
  // A bridge fills a whole gap on the target line too, so no two of them want the same target.
  bridges = @bridges(limit)
  for bridge in bridges { @add(bridge) }
  bridges.size
}

// Returns a piece for each gap that can be bridged, in source order.
fn RangeMap.bridges(self, limit: Int) -> List<Piece> {
  var bridges = List<Piece>()
  all = @pieces()
  for at in 1..all.size {
    bridge = all[at - 1].bridge_to(all[at]) else continue
    if i128(bridge.from.length()) <= limit and not @has_target_in(bridge.to) {
      bridges.push(bridge)
    }
  }

  bridges
}
