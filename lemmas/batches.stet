// Why a batch does what its edits do one by one. Nothing here is compiled.

part of rangemap

// Whether the list says that the edit at the place pushes the position off the end.
spec fn lists_as_pushed_off(pushed_off: [PushedOff], place: Int, position: Int) -> Bool {
  any pushed in pushed_off {
    pushed.place == place and pushed.range.start <= position < pushed.range.end
  }
}

spec fn are_in_order(pushed_off: [PushedOff], start: Int, end: Int) -> Bool {
  (every pushed in pushed_off { start <= pushed.place < end })
    and every late in 0..pushed_off.size {
      every early in 0..late { pushed_off[early].place <= pushed_off[late].place }
    }
}

// Whether the batch's map, and what it lists as pushed off, are those of the edits at its places.
spec fn Batch.describes(self, changes: [Edit]) -> Bool {
  opaque
  0 <= @places.start <= @places.end <= changes.size
    and (every position: Int {
      @map.to_target(position) == carry_all(changes[@places.start..@places.end], position)
    })
    and every place: Int {
      every position: Int {
        lists_as_pushed_off(@pushed_off, place, position)
          == is_pushed_off_at(changes[@places.start..@places.end], place - @places.start, position)
      }
    }
}

// Whether the batches follow each other, and describe the first few edits.
spec fn describe_first(batches: [Batch], changes: [Edit], count: Int) -> Bool {
  places_before(batches, batches.size) == count and every at, batch in batches {
    batch.describes(changes) and batch.places.start == places_before(batches, at)
  }
}

spec fn places_before(batches: [Batch], at: Int) -> Int {
  if 0 < at <= batches.size { batches[at - 1].places.end } else { 0 }
}

spec fn Batch.is_single(self, place: Int, change: Edit) -> Bool {
  @places.start == place
    and @places.end == place + 1
    and (every position: Int { @map.to_target(position) == change.carry(position) })
    and every other: Int {
      every position: Int {
        lists_as_pushed_off(@pushed_off, other, position)
          == (other == place and change.pushes_off(position))
      }
    }
}

spec fn Batch.combines(self, early: Batch, late: Batch) -> Bool {
  @places.start == early.places.start
    and @places.end == late.places.end
    and (every position: Int {
      @map.to_target(position)
        == if early.map.to_target(position) is some(middle) {
          late.map.to_target(middle)
        } else {
          none
        }
    })
    and has_traced(@pushed_off, early, late.pushed_off)
}

// Whether pushed_off has early's own, and the later ones that are done, traced back through its
// map.
spec fn has_traced(pushed_off: [PushedOff], early: Batch, done: [PushedOff]) -> Bool {
  every place: Int {
    every position: Int {
      lists_as_pushed_off(pushed_off, place, position)
        == (lists_as_pushed_off(early.pushed_off, place, position)
          or (early.map.to_target(position) is some(middle)
            and lists_as_pushed_off(done, place, middle)))
    }
  }
}

// The same, partway through one more: for its positions below reached.
spec fn is_tracing(
  pushed_off: [PushedOff],
  early: Batch,
  done: [PushedOff],
  later: PushedOff,
  reached: Int,
) -> Bool {
  every place: Int {
    every position: Int {
      lists_as_pushed_off(pushed_off, place, position)
        == (lists_as_pushed_off(early.pushed_off, place, position)
          or (early.map.to_target(position) is some(middle)
            and (lists_as_pushed_off(done, place, middle)
              or (place == later.place and later.range.start <= middle < reached))))
    }
  }
}

proof fn traces_further(
  before: [PushedOff],
  pushed_off: [PushedOff],
  early: Batch,
  done: [PushedOff],
  later: PushedOff,
  found: Part,
) {
  require early.map.by_target.pieces_agree_with(found), later.range.start <= found.from().start
  require is_tracing(before, early, done, later, found.from().start)
  require if found is :mapped(back) {
    pushed_off == before + [PushedOff { place: later.place, range: back.to }]
  } else {
    pushed_off == before
  }

  claim is_tracing(pushed_off, early, done, later, found.from().end)

  trace_is_sound(early.map, found)
}

// A part of a target range names all the positions that go there.
proof fn trace_is_sound(map: RangeMap, found: Part) {
  require map.by_target.pieces_agree_with(found)
  claim every position: Int {
    (found is :mapped(back) and back.to.start <= position < back.to.end)
      == (map.to_target(position) is some(middle)
        and found.from().start <= middle < found.from().end)
  } by {
    if found is :mapped(back) {
      prove map.by_source.pieces_agree_with(:mapped(back.inverse()))
      if map.to_target(position) is some(middle) {
        stretch_is_closed(map, back.inverse(), position, middle)
      }
    }
  }
}

proof fn single_describes(batch: Batch, changes: [Edit], place: Int) {
  require 0 <= place < changes.size, batch.is_single(place, changes[place])
  claim batch.describes(changes)
}

proof fn both_describe(early: Batch, late: Batch, both: Batch, changes: [Edit]) {
  require early.describes(changes), late.describes(changes), early.places.end == late.places.start
  require both.combines(early, late)
  claim both.describes(changes)

  firsts = changes[early.places.start..early.places.end]
  lasts = changes[late.places.start..late.places.end]
  all = changes[both.places.start..both.places.end]
  prove every position: Int { both.map.to_target(position) == carry_all(all, position) } by {
    carries_in_two(firsts, lasts, position)
  }

  prove every place: Int {
    every position: Int {
      lists_as_pushed_off(both.pushed_off, place, position)
        == is_pushed_off_at(all, place - both.places.start, position)
    }
  } by {
    pushes_off_in_two(firsts, lasts, place - both.places.start, position)
  }
}

proof fn carries_in_two(firsts: [Edit], lasts: [Edit], position: Int) {
  claim carry_all(firsts + lasts, position)
    == if carry_all(firsts, position) is some(middle) { carry_all(lasts, middle) } else { none }

  if lasts.size > 0 { carries_in_two(firsts, lasts[..lasts.size - 1], position) }
}

proof fn pushes_off_in_two(firsts: [Edit], lasts: [Edit], place: Int, position: Int) {
  claim is_pushed_off_at(firsts + lasts, place, position)
    == (is_pushed_off_at(firsts, place, position)
      or (carry_all(firsts, position) is some(middle)
        and is_pushed_off_at(lasts, place - firsts.size, middle)))

  if 0 <= place - firsts.size < lasts.size {
    carries_in_two(firsts, lasts[..place - firsts.size], position)
  }
}
