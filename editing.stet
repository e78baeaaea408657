// Editing a map's target line.

part of rangemap

// Makes an edit on the target line. If it fails, the map is unchanged. It only takes time for the
// pieces that it changes or shifts.
pub fn RangeMap.apply(edit self, change: Edit) fails EditError {
  if change.is_move_into_itself() { fail :move_into_itself }
  if @has_target_in(change.pushed_off()) { fail :off_the_end }

  @follow(map_of_edit(change))
}

// Makes the edits in order, each in the numbering that the one before it left. If any would be
// refused in its turn, the map is unchanged.
pub fn RangeMap.apply_all(edit self, changes: [Edit]) fails EditListError {
  // An open that comes before a bad move may be refused first.
  bad_move = changes.find_where(change => change.is_move_into_itself())
  batch = Batch.of(changes[..bad_move else changes.size])
  if @first_overrun(batch) is some(place) { fail EditListError { place, reason: :off_the_end } }
  if bad_move is some(place) { fail EditListError { place, reason: :move_into_itself } }

  @follow(batch.map)
}

// Returns the map from the line before the edits to the line after them. It covers every position
// below the largest Int that no edit clears, cuts or pushes off the end.
pub fn RangeMap.of_edits(changes: [Edit]) -> RangeMap fails EditListError {
  if changes.find_where(change => change.is_move_into_itself()) is some(place) {
    fail EditListError { place, reason: :move_into_itself }
  }

  Batch.of(changes).map
}

// Returns the place of the first edit in the batch that would push a mapped position off the end.
fn RangeMap.first_overrun(self, batch: Batch) -> Int? {
  overrun = try batch.overruns.first_where(overrun => @has_target_in(overrun.range))
  overrun.place
}

fn RangeMap.has_target_in(self, range: Range) -> Bool { @by_target.first_taken(range) is not none }

fn map_of_edit(change: Edit) -> RangeMap {
  require not change.is_move_into_itself()

  var map = RangeMap()
  for added in change.pieces() { map.add(added) }
  map
}

// Turns this map into `self.then(next)`, without visiting the pieces that next leaves in place.
fn RangeMap.follow(edit self, next: RangeMap) {
  // They all come out before any goes back in, since one may land where another was.
  var lifted = List<Piece>()
  for stretch in next.range_to_target(whole_line) {
    if stretch is :mapped(step) and step.is_still() { continue }
    @lift(stretch.from(), edit lifted)
  }

  @add_through(lifted, next)
}

// Unmaps a target range, and adds the pieces that it had to lifted.
fn RangeMap.lift(edit self, range: Range, edit lifted: List<Piece>) {
  for found in @range_to_source(range) {
    :mapped(back) = found else continue
    @by_target.clear(back.from)
    @by_source.clear(back.to)
    lifted.push(back.inverse())
  }
}
