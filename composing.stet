// Composing two maps, or a chain of them, into one.

part of rangemap

// Returns the map that goes through this one and then through next. A position that falls into a
// gap in either isn't mapped.
pub fn RangeMap.then(self, next: RangeMap) -> RangeMap {
  claim never panics except [index.too_many_pieces]
  claim terminates
  claim every position: Int {
    result.to_target(position)
      == if @to_target(position) is some(middle) { next.to_target(middle) } else { none }
  } by {
    answers_in_turn(result, self, next, position)
  }

  claim every position: Int {
    result.to_source(position)
      == if next.to_source(position) is some(middle) { @to_source(middle) } else { none }
  } by {
    goes_back_in_turn(result, self, next, position)
  }

  var composed = RangeMap()
  composed.add_through(@by_source.pieces(), next, proof_only(self))
  composed
}

// Adds the pieces that go through one of firsts and then through next. Firsts are stretches of map,
// and they're all that this lacks of `map.then(next)`.
fn RangeMap.add_through(edit self, firsts: [Piece], next: RangeMap, map: ProofOnly<RangeMap>) {
  proved require are_stretches_of(map, firsts), has_composed(self, map, next, firsts)
  claim every position: Int {
    every image: Int {
      @maps(position, image) == leads_to(map, next, position, image)
    }
  }

  for at, first in firsts {
    invariant has_composed(self, map, next, firsts[at..])

    steps = next.by_source.translate_range(first.to)
    for done, step in steps {
      invariant is_composing(
        self,
        map,
        next,
        firsts[at + 1..],
        first,
        boundary(steps, first.to.start, done),
      )

      proof step_is_sound(self, map, next, firsts[at + 1..], first, step)
      if step is :mapped(second) and first.then(second) is some(both) { @add(both) }
    }
  }
}

// Returns the map that goes through each of the chain's in turn, from the first to the last. An
// empty chain maps each position to itself, except the largest Int, which no range can hold.
pub fn compose(chain: [RangeMap]) -> RangeMap {
  claim never panics except [index.too_many_pieces]
  claim terminates
  claim every position: Int {
    result.to_target(position)
      == if chain.size == 0 and position == Int.max_value() {
        none
      } else {
        in_turn(chain, position)
      }
  }

  // `then` rebuilds every piece of its first map, so adding small maps to a large one in turn would
  // take quadratic time. Instead, each waits here until the one after it is at least half its size.
  // `Batch.of` has the same loops. These count pieces, since one map can outweigh all the rest.
  var waiting = List<RangeMap>()
  for at, map in chain {
    invariant chains_agree(waiting, chain[..at]) and (waiting.size == 0) == (at == 0)

    waiting.push(map)
    while waiting is [.., early, late] and early.by_source.size() <= 2 * late.by_source.size() {
      invariant chains_agree(waiting, chain[..at + 1]) and waiting.size > 0

      compose_last_two(edit waiting)
    }
  }

  while waiting.size >= 2 {
    invariant chains_agree(waiting, chain) and (waiting.size == 0) == (chain.size == 0)

    compose_last_two(edit waiting)
  }

  waiting.pop() else identity()
}

fn compose_last_two(edit chain: List<RangeMap>) {
  require chain.size >= 2
  claim chain.size == (old chain).size - 1
  claim chains_agree(chain, old chain)

  late = chain.remove(chain.size - 1)
  early = chain.remove(chain.size - 1)
  chain.push(early.then(late))
}

fn identity() -> RangeMap {
  claim every position: Int {
    result.to_target(position) == if position == Int.max_value() { none } else { position }
  }

  var map = RangeMap()
  map.add(Piece(whole_line, whole_line, :forward))
  map
}

// The claims are written in terms of these definitions, which are never compiled.

// Where a position ends up if it's translated by each map of the chain in turn.
spec fn in_turn(chain: [RangeMap], position: Int) -> Int? {
  require Int.min_value() <= position <= Int.max_value()
  claim if result is some(image) { Int.min_value() <= image <= Int.max_value() }

  last = chain.last() else return position
  last.to_target(try in_turn(chain[..chain.size - 1], position))
}

spec fn chains_agree(one: [RangeMap], another: [RangeMap]) -> Bool {
  every position in Int.min_value()..=Int.max_value() {
    in_turn(one, position) == in_turn(another, position)
  }
}
