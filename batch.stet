// A list of edits as one map. Making them one by one would take quadratic time, since each can
// shift every piece that the ones before it made.

part of rangemap

// What the edits at some consecutive places in a list do together. The map can't say why it leaves
// a position out, so the overruns list those that are pushed off the end, in order of place.
type Batch { places: Range, map: RangeMap, overruns: List<Overrun> }

// Positions that the open at a place pushes off the end, numbered as they were before the batch.
type Overrun { place: Int, range: Range }

fn Batch.of(changes: [Edit]) -> Batch {
  require every change in changes { not change.is_move_into_itself() }

  // Each batch waits here until there's one as long to combine it with, as in a merge sort.
  var waiting = List<Batch>()
  for place, change in changes {
    var late = Batch.single(place, change)
    while waiting.last() is some(early) and early.places.length() <= late.places.length() {
      late = early.then(late)
      _ = waiting.pop()
    }

    waiting.push(late)
  }

  var whole = Batch { places: Range(changes.size, changes.size), map: identity(), overruns: [] }
  for early in reverse waiting { whole = early.then(whole) }
  whole
}

fn Batch.single(place: Size, change: Edit) -> Batch {
  require not change.is_move_into_itself()

  range = change.pushed_off()
  Batch {
    places: Range(place, place + 1),
    map: map_of_edit(change),
    overruns: if range.is_empty() { [] } else { [Overrun { place, range }] },
  }
}

fn Batch.then(self, next: Batch) -> Batch {
  require @places.end == next.places.start

  var overruns = copy @overruns
  for later in next.overruns {
    for found in @map.range_to_source(later.range) {
      if found is :mapped(back) {
        overruns.push(Overrun { place: later.place, range: back.to })
      }
    }
  }

  Batch { places: Range(@places.start, next.places.end), map: @map.then(next.map), overruns }
}
