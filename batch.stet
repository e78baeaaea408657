// A list of edits as one map. Making them one by one would take quadratic time, since each can
// shift every piece that the ones before it made.

part of rangemap

// What the edits at some consecutive places in a list do together. The map can't say why it leaves
// a position out, so `pushed_off` lists those that are pushed off the end, in order of place.
type Batch { places: Range, map: RangeMap, pushed_off: List<PushedOff> }
  claim are_in_order(@pushed_off, @places.start, @places.end)

// Positions that the open at a place pushes off the end, numbered as they were before the batch.
type PushedOff { place: Int, range: Range }

fn Batch.of(changes: [Edit]) -> Batch {
  require every change in changes { not change.is_move_into_itself() }
  claim result.places.start == 0 and result.places.end == changes.size and result.describes(changes)

  // This merges as `compose` does, but counts edits and not pieces. Combining two batches also
  // copies their `pushed_off`, and opens at one spot make that long with hardly any pieces.
  var waiting = List<Batch>()
  for place, change in changes {
    invariant describe_first(waiting, changes, place)

    single = Batch.single(place, change)
    proof single_describes(single, changes, place)
    waiting.push(single)
    while waiting is [.., early, late] and early.places.length() <= late.places.length() {
      // However they're combined, the batches do all the edits so far.
      invariant describe_first(waiting, changes, place + 1)

      combine_last_two(edit waiting, proof_only(changes))
    }
  }

  while waiting.size >= 2 {
    // Together they do the whole list, so the last one left does it alone.
    invariant describe_first(waiting, changes, changes.size)

    combine_last_two(edit waiting, proof_only(changes))
  }

  waiting.pop() else Batch { places: Range(0, 0), map: identity(), pushed_off: [] }
}

fn combine_last_two(edit batches: List<Batch>, changes: ProofOnly<List<Edit>>) {
  require batches.size >= 2
  proved require describe_first(batches, changes, places_before(batches, batches.size))
  claim batches.size == (old batches).size - 1
  claim describe_first(batches, changes, places_before(old batches, (old batches).size))

  late = batches.remove(batches.size - 1)
  early = batches.remove(batches.size - 1)
  both = early.then(late)
  proof both_describe(early, late, both, changes)
  batches.push(both)
}

fn Batch.single(place: Size, change: Edit) -> Batch {
  require not change.is_move_into_itself()
  claim result.is_single(place, change)

  range = change.pushed_off()
  Batch {
    places: Range(place, place + 1),
    map: map_of_edit(change),
    pushed_off: if range.is_empty() { [] } else { [PushedOff { place, range }] },
  }
}

fn Batch.then(self, next: Batch) -> Batch {
  require @places.end == next.places.start
  claim result.combines(self, next)

  var pushed_off = copy @pushed_off
  for at, later in next.pushed_off {
    invariant are_in_order(
      pushed_off,
      @places.start,
      if at == 0 { @places.end } else { next.pushed_off[at - 1].place + 1 },
    )
    invariant has_traced(pushed_off, self, next.pushed_off[..at])

    sources = @map.by_target.translate_range(later.range)
    for done, found in sources {
      invariant is_tracing(
        pushed_off,
        self,
        next.pushed_off[..at],
        later,
        boundary(sources, later.range.start, done),
      )

      spec before = pushed_off
      if found is :mapped(back) {
        pushed_off.push(PushedOff { place: later.place, range: back.to })
      }

      proof traces_further(before, pushed_off, self, next.pushed_off[..at], later, found)
    }
  }

  Batch { places: Range(@places.start, next.places.end), map: @map.then(next.map), pushed_off }
}
