// Applying the edits of edit_kinds.stet to a map's target line.

part of rangemap

// Makes an edit on the target line. If it fails, the map is unchanged. It only takes time for the
// pieces that it changes or shifts.
pub fn RangeMap.apply(edit self, change: Edit) fails EditError {
  claim never panics except [index.too_many_pieces]
  claim terminates
  claim (fails :move_into_itself) == (change is :move(range, to) and range.start < to < range.end)
  claim (fails :off_the_end) == any target: Int {
    (old self).to_source(target) is not none and change.pushes_off(target)
  }

  claim if fails { identical(self, old self) }
  claim if succeeds {
    every position: Int {
      @to_target(position)
        == if (old self).to_target(position) is some(target) {
          change.exact_image(target)
        } else {
          none
        }
    }
  }

  if change.is_move_into_itself() { fail :move_into_itself }
  if @has_target_in(change.pushed_off()) { fail :off_the_end }

  @follow(map_of_edit(change))
}

// Makes the edits in order, each in the numbering that the one before it left. If any would be
// refused in its turn, the map is unchanged.
pub fn RangeMap.apply_all(edit self, changes: [Edit]) fails EditListError {
  claim never panics except [index.too_many_pieces]
  claim terminates
  claim if succeeds { (old self).accepts_first(changes, changes.size) }
  claim if fails EditListError { place, reason } {
    (old self).accepts_first(changes, place) and (old self).refuses(changes, place, reason)
  }

  claim if fails { identical(self, old self) }
  claim if succeeds {
    every position: Int {
      @to_target(position)
        == if (old self).to_target(position) is some(target) {
          carry_all(changes, target)
        } else {
          none
        }
    }
  }

  // An open that comes before a bad move may be refused first.
  bad_move = changes.find_where(change => change.is_move_into_itself())
  batch = Batch.of(changes[..bad_move else changes.size])
  if @first_to_push_off(batch) is some(place) { fail EditListError { place, reason: :off_the_end } }
  if bad_move is some(place) { fail EditListError { place, reason: :move_into_itself } }

  @follow(batch.map)
}

// Returns the map from the line before the edits to the line after them. It covers every position
// below the largest Int that no edit clears, cuts or pushes off the end.
pub fn RangeMap.of_edits(changes: [Edit]) -> RangeMap fails EditListError {
  claim never panics except [index.too_many_pieces]
  claim terminates
  claim succeeds == every change in changes { not change.is_move_into_itself() }
  claim if fails EditListError { place, reason } {
    reason is :move_into_itself
      and 0 <= place < changes.size
      and changes[place].is_move_into_itself()
      and every earlier in 0..place { not changes[earlier].is_move_into_itself() }
  }

  claim if succeeds {
    every position: Int { result.to_target(position) == carry_all(changes, position) }
  }

  if changes.find_where(change => change.is_move_into_itself()) is some(place) {
    fail EditListError { place, reason: :move_into_itself }
  }

  Batch.of(changes).map
}

// Returns the place of the first edit in the batch that would push a mapped position off the end.
fn RangeMap.first_to_push_off(self, batch: Batch) -> Int? {
  claim if result is some(place) {
    any target: Int {
      @to_source(target) is not none and lists_as_pushed_off(batch.pushed_off, place, target)
    }
  }

  claim every place: Int {
    every target: Int {
      if @to_source(target) is not none and lists_as_pushed_off(batch.pushed_off, place, target) {
        result is some(first) and first <= place
      }
    }
  }

  pushed = try batch.pushed_off.first_where(pushed => @has_target_in(pushed.range))
  pushed.place
}

fn map_of_edit(change: Edit) -> RangeMap {
  require not change.is_move_into_itself()
  claim every position: Int { result.to_target(position) == change.carry(position) }

  var map = RangeMap()
  all = change.pieces()
  for at, added in all {
    invariant every position: Int {
      every image: Int {
        map.maps(position, image) == any_maps(all[..at], position, image)
      }
    }

    proof is_free_if_unmapped(map.by_source, added.from)
    proof is_free_if_unmapped(map.by_target, added.to)
    map.add(added)
  }

  map
}

// Turns this map into `self.then(next)`, without visiting the pieces that next leaves in place.
fn RangeMap.follow(edit self, next: RangeMap) {
  claim every position: Int {
    @to_target(position)
      == if (old self).to_target(position) is some(middle) { next.to_target(middle) } else { none }
  } by {
    answers_in_turn(self, old self, next, position)
  }

  // They all come out before any goes back in, since one may land where another was.
  var lifted = List<Piece>()
  stretches = next.by_source.translate_range(whole_line)
  for at, stretch in stretches {
    // Each pair is either lifted or still in the map, and next doesn't change those passed over.
    invariant is_lifted_from(old self, self, lifted)
    invariant is_still_below(self, next, boundary(stretches, whole_line.start, at))

    if stretch is :mapped(step) and step.is_still() { continue }
    @lift(stretch.from(), edit lifted, proof_only(old self))
  }

  proof lacks_only_lifted(old self, self, next, lifted)
  @add_through(lifted, next, proof_only(old self))
}

// Unmaps a target range, and adds the pieces that it had to those that were lifted from map.
fn RangeMap.lift(edit self, range: Range, edit lifted: List<Piece>, map: ProofOnly<RangeMap>) {
  proved require is_lifted_from(map, self, lifted)
  claim is_lifted_from(map, self, lifted)
  claim is_cleared(old self, self, range.start, range.end)

  inside = @by_target.translate_range(range)
  for at, found in inside {
    invariant is_lifted_from(map, self, lifted)
    invariant is_cleared(old self, self, range.start, boundary(inside, range.start, at))

    spec before = self
    if found is :mapped(back) {
      spec earlier = lifted
      @remove(back.inverse())
      lifted.push(back.inverse())
      proof one_more_is_lifted(map, before, self, earlier, back.inverse())
    }

    proof clears_further(old self, before, self, range.start, found)
  }
}

fn RangeMap.remove(edit self, removed: Piece) {
  proved require @by_source.pieces_agree_with(:mapped(removed))
  claim is_cleared(old self, self, removed.to.start, removed.to.end)

  prove every position: Int {
    every image: Int {
      if @maps(position, image) { removed.from.has(position) == removed.to.has(image) }
    }
  } by {
    stretch_is_closed(self, removed, position, image)
  }

  @by_source.clear(removed.from)
  @by_target.clear(removed.to)
}

// The claims are written in terms of these definitions, which are never compiled.

// Whether there's this reason to refuse the edit at a place, once those before it have been made.
spec fn RangeMap.refuses(self, changes: [Edit], place: Int, reason: EditError) -> Bool {
  0 <= place < changes.size and match reason {
    :move_into_itself => changes[place].is_move_into_itself()
    :off_the_end => any target in Int.min_value()..Int.max_value() {
      @to_source(target) is not none and is_pushed_off_at(changes, place, target)
    }
  }
}

spec fn RangeMap.accepts_first(self, changes: [Edit], count: Int) -> Bool {
  every place in 0..count {
    not @refuses(changes, place, :move_into_itself) and not @refuses(changes, place, :off_the_end)
  }
}
