// A list of edits as one map. Making them one by one would take quadratic time, since each can
// shift every piece that the ones before it made.

part of rangemap

// What the edits at some consecutive places in a list do together. The map can't say why it leaves
// a position out, so the overruns list those that are pushed off the end, in order of place.
type Batch { places: Range, map: RangeMap, overruns: List<Overrun> }
  claim are_in_order(@overruns, @places.start, @places.end)

// Positions that the open at a place pushes off the end, numbered as they were before the batch.
type Overrun { place: Int, range: Range }

fn Batch.of(changes: [Edit]) -> Batch {
  require every change in changes { not change.is_move_into_itself() }
  claim result.places.start == 0 and result.places.end == changes.size and result.describes(changes)

  // Each batch waits here until there's one as long to combine it with, as in a merge sort.
  var waiting = List<Batch>()
  for place, change in changes {
    invariant describe_first(waiting, changes, place)

    var late = Batch.single(place, change)
    proof single_describes(late, changes, place)
    while waiting.last() is some(early) and early.places.length() <= late.places.length() {
      invariant describe_first(waiting, changes, late.places.start)
      invariant late.describes(changes) and late.places.end == place + 1

      proof both_describe(early, late, early.then(late), changes)
      late = early.then(late)
      _ = waiting.pop()
    }

    waiting.push(late)
  }

  var whole = Batch { places: Range(changes.size, changes.size), map: identity(), overruns: [] }
  while waiting.pop() is some(early) {
    invariant describe_first(waiting, changes, whole.places.start)
    invariant whole.describes(changes) and whole.places.end == changes.size

    proof both_describe(early, whole, early.then(whole), changes)
    whole = early.then(whole)
  }

  whole
}

fn Batch.single(place: Size, change: Edit) -> Batch {
  require not change.is_move_into_itself()
  claim result.is_single(place, change)

  range = change.pushed_off()
  Batch {
    places: Range(place, place + 1),
    map: map_of_edit(change),
    overruns: if range.is_empty() { [] } else { [Overrun { place, range }] },
  }
}

fn Batch.then(self, next: Batch) -> Batch {
  require @places.end == next.places.start
  claim result.combines(self, next)

  var overruns = copy @overruns
  for at, later in next.overruns {
    invariant are_in_order(
      overruns,
      @places.start,
      if at == 0 { @places.end } else { next.overruns[at - 1].place + 1 },
    )
    invariant has_traced(overruns, self, next.overruns[..at])

    sources = @map.by_target.translate_range(later.range)
    for done, found in sources {
      invariant is_tracing(
        overruns,
        self,
        next.overruns[..at],
        later,
        boundary(sources, later.range.start, done),
      )

      spec before = overruns
      if found is :mapped(back) {
        overruns.push(Overrun { place: later.place, range: back.to })
      }

      proof traces_further(before, overruns, self, next.overruns[..at], later, found)
    }
  }

  Batch { places: Range(@places.start, next.places.end), map: @map.then(next.map), overruns }
}
