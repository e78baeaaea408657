// Laws about several calls. Each is a promise to users, whereas a lemma in lemmas/ is only a step
// in a proof. This file is only here to be proved, and users can't import it.

part of proved

pub proof fn there_and_back(map: RangeMap, position: Int) {
  require Int.min_value() <= position <= Int.max_value()
  claim if map.to_target(position) is some(target) { map.to_source(target) == position }
  claim if map.to_source(position) is some(source) { map.to_target(source) == position }
}

pub proof fn nothing_is_mapped_twice(map: RangeMap, one: Int, another: Int) {
  require Int.min_value() <= one <= Int.max_value(), Int.min_value() <= another <= Int.max_value()
  require one != another
  claim map.to_target(one) is none or map.to_target(one) != map.to_target(another)
  claim map.to_source(one) is none or map.to_source(one) != map.to_source(another)
}

// Returns whether an insert that's given no direction takes the first position to the first.
pub fn runs_forward_by_default(edit map: RangeMap, source: Range, target: Range) -> Bool {
  claim result

  map.insert(source, target) catch _ { return true }
  source.is_empty() or map.to_target(source.start) == target.start
}

// Where two pieces meet, the images on either side aren't neighbors. If they were, one piece could
// do the work of both.
pub proof fn neighbors_are_joined(map: RangeMap, early: Piece, late: Piece) {
  require map.pieces().has(early), map.pieces().has(late), early.from.end == late.from.start
  claim map.to_target(early.from.end - 1) is some(last)
    and map.to_target(late.from.start) is some(first)
    and first != last + 1
    and first != last - 1

  prove not late.continues(early)
  prove early.maps(early.from.end - 1, early.exact_image(early.from.end - 1))
  prove late.maps(late.from.start, late.exact_image(late.from.start))

  shared = max(early.to.start, late.to.start)
  if early.to.has(shared) and late.to.has(shared) {
    one = early.inverse().exact_image(shared)
    another = late.inverse().exact_image(shared)
    prove early.maps(one, shared) and late.maps(another, shared)
    nothing_is_mapped_twice(map, one, another)
  }
}

// Returns whether an edit keeps a source position mapped, unless it clears or cuts its target. It
// never maps one that wasn't.
pub fn loses_only_its_range(edit map: RangeMap, change: Edit, position: Int) -> Bool {
  claim result

  before = map.to_target(position)
  map.apply(change) catch _ { return map.to_target(position) == before }
  target = before else return map.to_target(position) is none
  is_dropped = change is (:clear(range) | :cut(range)) and range.has(target)
  (map.to_target(position) is none) == is_dropped
}

// Returns whether a clear or an open leaves its range free on the target line.
pub fn leaves_its_range_free(edit map: RangeMap, change: Edit, target: Int) -> Bool {
  claim result

  (:clear(range) | :open(range)) = change else return true
  map.apply(change) catch _ { return true }
  source = map.to_source(target) else return true
  prove map.to_target(source) == target
  not range.has(target)
}

// Returns whether every kind of edit of an empty range succeeds and changes nothing.
pub fn empty_edit_does_nothing(map: RangeMap, change: Edit) -> Bool {
  claim succeeds and result

  (:clear(range) | :cut(range) | :open(range) | :move(range, _) | :reverse(range)) = change
  if not range.is_empty() { return true }

  var edited = copy map
  edited.apply(change)
  edited == map
}

// Returns whether a list gives the same map or the same refusal as its edits do one by one.
pub fn list_is_one_by_one(map: RangeMap, changes: [Edit]) -> Bool {
  claim result

  var listed = copy map, refusal: EditListError? = none
  listed.apply_all(changes) catch e { refusal = e }

  var stepped = copy map
  for place, change in changes {
    invariant if refusal is some(refused) { place <= refused.place }
    invariant has_made(stepped, map, changes[..place])

    proof pushes_off_alike(stepped, map, changes, place)
    stepped.apply(change) catch reason {
      return refusal == EditListError { place, reason } and listed == map
    }
  }

  refusal is none and listed == stepped
}

// Returns whether applying a list is composing with its own map, which is then never refused.
pub fn list_is_its_own_map(map: RangeMap, changes: [Edit]) -> Bool {
  claim succeeds and result

  var edited = copy map
  edited.apply_all(changes) catch _ { return true }
  edited == map.then(RangeMap.of_edits(changes))
}

// Returns whether bridging keeps a position's answer on each side where it had one.
pub fn bridging_keeps_what_is_mapped(map: RangeMap, limit: Int, position: Int) -> Bool {
  claim result

  var bridged = copy map
  _ = bridged.bridge_gaps(limit)
  (map.to_target(position) is none or bridged.to_target(position) == map.to_target(position))
    and (map.to_source(position) is none or bridged.to_source(position) == map.to_source(position))
}

// Returns whether bridging again with the same limit returns 0 and changes nothing.
pub fn bridging_again_does_nothing(edit map: RangeMap, limit: Int) -> Bool {
  claim result

  _ = map.bridge_gaps(limit)
  var again = copy map
  again.bridge_gaps(limit) == 0 and again == map
}

// Returns whether bridging brings back a position that a short clear took from inside a piece.
pub fn bridging_mends_a_clear(
  map: RangeMap,
  piece: Piece,
  lost: Range,
  limit: Int,
  position: Int,
) -> Bool {
  require map.pieces().has(piece), piece.to.start < lost.start, lost.end < piece.to.end
  require i128(lost.length()) <= limit, lost.has(position)
  claim succeeds and result

  var mended = copy map
  mended.apply(:clear(lost))
  proof bridging_adds_what_was_cleared(map, mended, piece, lost, limit, position)
  _ = mended.bridge_gaps(limit)
  source = map.to_source(position) else return false
  prove mended.to_target(source) == position
  mended.to_source(position) == source
}
